@import "stet/look";

@palette { color: #c8452f; gray: warm }

:root {
  --radius: 12px;
  --font-sans: ui-rounded, "SF Pro Rounded", Nunito, "Segoe UI", system-ui, sans-serif;
  --table: light-dark(#f1e8d8, #211d1a);
  --paper: light-dark(#fffdf8, #332e2a);
  --gold: light-dark(#945f00, #fcc526);
  --mat: #24564e;
  --lift: 0 1px 2px rgb(40 25 10 / 0.18), 0 4px 10px rgb(40 25 10 / 0.08);
}

html, body { background: var(--table) }

/* The game is played by the colors of clay, so a high contrast theme mustn't replace them. */
.clay { forced-color-adjust: none }

/* The mat is as large as it can be while the header and the bench still fit in the window. */
.game {
  --mat-width: max(550px, (100dvh - 276px) * 256 / 176);
  --orders-width: 330px;
  display: grid;
  gap: 12px;
  box-sizing: content-box;
  max-width: calc(var(--mat-width) + var(--orders-width) + 20px);
  margin: 0 auto;
  padding: 12px 20px 16px;
}

.game > main {
  display: grid;
  grid-template:
    "mat orders" auto
    "bench orders" 1fr / minmax(0, 1fr) var(--orders-width);
  gap: 12px 20px;
}

.at-mat { grid-area: mat }
.at-bench { grid-area: bench; container-type: inline-size }
.at-orders { grid-area: orders }

/* A notice lies on the header, left of its buttons, where it covers nothing that's played with. */
.toasts {
  --toasts-inset: 0 max(220px, 50vw - 180px) auto auto;
  position: absolute;
  width: min(360px, 100vw - 230px);
}

.toast { padding-block: 6px }

@media (width < 900px) {
  .game { gap: 8px; padding: 8px 10px 16px }
  .game > main { grid-template: "mat" "bench" "orders" / minmax(0, 1fr); gap: 10px }
}

/* A narrow header has no room for a notice, so it moves down below that. */
@media (width < 560px) {
  .toasts { --toasts-inset: 0 10px auto auto; width: calc(100vw - 20px) }
  .game:has(.toast) { padding-top: 68px }
}

/* In a low window, such as a phone that's on its side, the bench is beside the mat. That fits below
   the header and its gaps, and stays in view while the cards scroll past it. */
@media (width >= 560px) and ((height < 640px) or ((width < 900px) and (orientation: landscape))) {
  .game { --header-room: 76px; max-width: none; gap: 8px; padding: 8px 10px }

  .game > main {
    grid-template:
      "mat bench" auto
      "mat orders" 1fr / min((100dvh - var(--header-room)) * 256 / 176, 100% - clamp(310px, 42%, 340px)) minmax(0, 1fr);
    gap: 10px;
  }

  .at-mat { position: sticky; top: 10px; z-index: 1; align-self: start }

  /* The header is one low row, with room for two lines of the blurb. */
  .game > header { flex-wrap: nowrap; gap: 12px; min-height: 52px }
  .game > header h1 { padding: 0; border: 0 }
  .game > header h1 img { width: 40px; height: 40px }
  .game > header h1 span { position: absolute; clip-path: inset(50%) }
  .game > header hgroup { flex: 1; order: 0 }
  .game > header h2 { font-size: 1.1em }
  .game > header p { font-size: 0.86em }
}

/* Here the scores may have a line of their own. */
@media (width < 740px) {
  .game { --header-room: 92px }
}
