/* The mat fills its room, and the canvases are as large as will fit inside it. */
.mat {
  container-type: size;
  display: grid;
  place-items: center;
  overflow: hidden;
  border-radius: 18px;
  --line: rgb(255 255 255 / 0.13);
  background:
    linear-gradient(var(--line) 1px, transparent 0) center / 28px 28px,
    linear-gradient(90deg, var(--line) 1px, transparent 0) center / 28px 28px,
    var(--mat);
  box-shadow: inset 0 0 60px rgb(0 0 0 / 0.25), var(--lift);
}

canvas { grid-area: 1 / 1; width: min(100cqw, 100cqh * 256 / 176) }

#cutters { touch-action: none; cursor: crosshair; outline: none }
#cutters.over-cutter { cursor: move }
#cutters.over-ring { cursor: grab }
#cutters.dragging { cursor: grabbing }
