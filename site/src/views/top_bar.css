header { display: flex; align-items: center; gap: 20px; min-height: 58px }

h1 {
  display: flex;
  align-items: center;
  gap: 10px;
  margin: 0;
  padding-right: 20px;
  border-right: 1px solid rgb(130 115 95 / 0.4);
  font-size: 1.35em;
  font-weight: 800;
  line-height: 1;
}

h1 span { max-width: 4.6em }

h1 img { width: 48px; height: 48px }

hgroup { display: flex; flex: 1; flex-wrap: wrap; align-items: baseline; gap: 0 10px; min-width: 0; margin: 0 }
h2 { margin: 0; font-size: 1.2em }
p { width: 100%; margin: 0; line-height: 1.3 }
.scores { display: flex; gap: 12px; width: auto; font-weight: 700; white-space: nowrap }
.best { color: var(--gold) }
.first-try { color: var(--foreground) }

nav { display: flex; gap: 4px }
nav button:not(.ghost) { margin-right: 4px; background: var(--paper); box-shadow: var(--lift) }

@media (width < 700px) {
  header { flex-wrap: wrap; justify-content: space-between; gap: 6px 8px }
  h1 { gap: 6px; padding: 0; border: 0; font-size: 1.05em }
  h1 img { width: 36px; height: 36px }
  hgroup { flex: 1 0 100%; order: 1 }
  h2 { font-size: 1.1em }
  p { font-size: 0.93em }
  nav { gap: 0 }
}

/* On a phone that's on its side, this is one low row, with room for two lines of the blurb. */
@media (height < 500px) and (width >= 560px) {
  header { flex-wrap: nowrap; gap: 12px; min-height: 52px }
  h1 { padding: 0; border: 0 }
  h1 img { width: 40px; height: 40px }
  h1 span { position: absolute; clip-path: inset(50%) }
  hgroup { flex: 1; order: 0 }
  h2 { font-size: 1.1em }
  p { font-size: 0.86em }
}
