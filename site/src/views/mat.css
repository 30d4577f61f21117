.mat {
  position: relative;
  display: grid;
  overflow: hidden;
  border-radius: 18px;
  --line: rgb(255 255 255 / 0.13);
  background:
    linear-gradient(var(--line) 1px, transparent 0) center / 28px 28px,
    linear-gradient(90deg, var(--line) 1px, transparent 0) center / 28px 28px,
    var(--mat);
  box-shadow: inset 0 0 60px rgb(0 0 0 / 0.25), var(--lift);
}

canvas { grid-area: 1 / 1; width: 100% }

#cutters { touch-action: none; cursor: crosshair; outline: none }
#cutters.over-cutter { cursor: move }
#cutters.over-ring { cursor: grab }
#cutters.dragging { cursor: grabbing }
#cutters.covered { pointer-events: none }

/* The slab dims behind a piece that's being kneaded, which would be hard to see against it. */
.mat::after {
  content: "";
  position: absolute;
  inset: 0;
  background: rgb(12 26 24 / 0.5);
  opacity: 0;
  transition: opacity 0.3s;
  pointer-events: none;
}

.mat.dimmed::after { opacity: 1; transition-delay: 0.15s }

.mat:has(#cutters:focus-visible) { outline: 2px solid var(--muted-foreground); outline-offset: 2px }

/* A hole would pass for clay if it showed a high contrast theme's white or black. */
@media (forced-colors: active) {
  .mat { forced-color-adjust: none }
  .mat:has(#cutters:focus-visible) { outline-color: CanvasText }
}
