header { display: flex; align-items: center; gap: 20px; min-height: 58px }

h1 {
  display: flex;
  align-items: center;
  gap: 10px;
  margin: 0;
  padding-right: 20px;
  border-right: 1px solid rgb(130 115 95 / 0.4);
  font-size: 1.35em;
  font-weight: 800;
  line-height: 1;
  white-space: nowrap;
}

h1 img { width: 48px; height: 48px }

hgroup { flex: 1; min-width: 0; margin: 0 }
h2 { margin: 0; font-size: 1.2em }
p { margin: 0; line-height: 1.3 }

nav { display: flex; gap: 4px }
nav button:not(.ghost) { margin-right: 4px; background: var(--paper); box-shadow: var(--lift) }
