.shelf { width: min(800px, 100vw - 24px); max-width: none }

header { display: flex; align-items: center; justify-content: space-between }
h2 { margin: 0 }

ol {
  display: grid;
  grid-template-columns: repeat(auto-fill, minmax(min(160px, 40%), 1fr));
  gap: 14px;
  margin: 0;
  padding: 0;
  list-style: none;
}

li { margin: 0 }

.tile { display: grid; gap: 1px; width: 100%; padding: 0; background: none; text-align: start }

canvas {
  width: 100%;
  margin-bottom: 5px;
  border-radius: 10px;
  background: var(--muted);
  box-shadow: var(--lift);
  transition: rotate 0.15s, scale 0.15s;
}

.tile:hover canvas { rotate: -1.5deg; scale: 1.03 }
.tile[aria-current="true"] canvas { box-shadow: 0 0 0 3px var(--foreground) }

strong { font-size: 0.93em }
small { color: var(--muted-foreground) }
.first-try { font-size: 0.86em; font-weight: 700 }
.best { color: var(--gold); font-weight: 700 }

footer { display: flex; gap: 12px }
footer button { flex: 1; height: 44px }

/* The look would write the open slab's name for a background that it doesn't have. */
@media (forced-colors: active) {
  .tile { forced-color-adjust: auto; color: CanvasText }
  .tile[aria-current="true"] canvas { outline: 3px solid Highlight }
}
