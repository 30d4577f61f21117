@import "stet/look";

@palette { color: #c8452f; gray: warm }

:root {
  --radius: 12px;
  --font-sans: ui-rounded, "SF Pro Rounded", Nunito, "Segoe UI", system-ui, sans-serif;
  --table: light-dark(#f1e8d8, #211d1a);
  --paper: light-dark(#fffdf8, #332e2a);
  --mat: #24564e;
  --lift: 0 1px 2px rgb(40 25 10 / 0.18), 0 4px 10px rgb(40 25 10 / 0.08);
}

html, body { background: var(--table) }

/* The mat is as large as it can be while the header and the bench still fit in the window. */
.game {
  --mat-width: max(520px, (100dvh - 212px) * 256 / 176);
  --orders-width: 330px;
  display: grid;
  gap: 12px;
  box-sizing: content-box;
  max-width: calc(var(--mat-width) + var(--orders-width) + 20px);
  margin: 0 auto;
  padding: 12px 20px 16px;
}

.game > main {
  display: grid;
  grid-template-columns: minmax(0, 1fr) var(--orders-width);
  grid-template-rows: auto 1fr;
  align-items: start;
  gap: 12px 20px;
}

.game > main > ol { grid-area: 1 / 2 / 3; align-self: stretch }
