/* In a low window, style.css makes this one low row, along with the rest of that layout. */
header { display: flex; align-items: center; gap: 20px; min-height: 58px }

h1 {
  display: flex;
  align-items: center;
  gap: 10px;
  margin: 0;
  padding-right: 20px;
  border-right: 1px solid rgb(130 115 95 / 0.4);
  font-size: 1.35em;
  font-weight: 800;
  line-height: 1;
}

h1 span { max-width: 4.6em }

h1 img { width: 48px; height: 48px }

/* The lines are filled from the bottom, so scores that don't fit beside the title go above it. */
hgroup { display: flex; flex: 1; flex-wrap: wrap-reverse; align-items: center; gap: 0 10px; min-width: 0; margin: 0 }
h2 { margin: 0; font-size: 1.2em }
p { margin: 0; line-height: 1.3 }
.blurb { order: -1; width: 100% }

/* There's always room for both scores, so that nothing moves when one comes. */
.scores { display: flex; gap: 12px; width: 21em; height: 1.3em; font-weight: 700; white-space: nowrap }
.best { color: var(--gold) }
.first-try { color: var(--foreground) }

nav { display: flex; gap: 4px }
nav button:not(.ghost) { margin-right: 4px; background: var(--paper); box-shadow: var(--lift) }

@media (width < 700px) {
  header { flex-wrap: wrap; justify-content: space-between; gap: 6px 8px }
  h1 { gap: 6px; padding: 0; border: 0; font-size: 1.05em }
  h1 img { width: 36px; height: 36px }
  hgroup { flex: 1 0 100%; order: 1 }
  h2 { font-size: 1.1em }
  p { font-size: 0.93em }
  nav { gap: 0 }
}
