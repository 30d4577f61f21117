.bench {
  display: grid;
  grid-template-columns: minmax(0, 1fr) auto;
  grid-template-areas: "mixes tools" "status status";
  gap: 6px 18px;
  padding: 12px 16px 10px;
  border-radius: 14px;
  background: var(--paper);
  box-shadow: var(--lift);
}

[role="status"] { grid-area: status; margin: 0; min-height: 1.5em }

.mixes {
  grid-area: mixes;
  display: grid;
  grid-template-columns: 6.4em minmax(0, 1fr);
  grid-auto-rows: minmax(22px, 32px);
  align-content: center;
  align-items: center;
  gap: 3px 8px;
  height: 50px;
}

.label { color: var(--muted-foreground); font-size: 0.93em; white-space: nowrap }

.mix {
  align-self: stretch;
  display: flex;
  overflow: hidden;
  border-radius: 7px;
  background: repeating-linear-gradient(-45deg, var(--border) 0 6px, transparent 0 12px);
  box-shadow: 0 0 0 1px rgb(120 110 100 / 0.45);
}

.portion {
  container-type: inline-size;
  position: relative;
  display: flex;
  align-items: center;
  justify-content: center;
  overflow: hidden;
  color: white;
  font-size: 0.88em;
  font-weight: 700;
  font-variant-numeric: tabular-nums;
  white-space: pre;
}

.portion.yellow, .portion.white { color: #332e2a }
.pigment { font-weight: 400 }

/* A portion shows as much of its label as fits. Screen readers still get all of it. */
@container (width < 90px) {
  .pigment { position: absolute; clip-path: inset(50%) }
}

@container (width < 30px) {
  .percent { position: absolute; clip-path: inset(50%) }
}

.tools { grid-area: tools; display: flex; justify-content: end; gap: 8px; width: clamp(290px, 38cqw, 340px) }
.tools button { height: 50px; font-weight: 700; white-space: nowrap }
.tools button:not(.primary) { background: rgb(150 135 115 / 0.2) }
.tools button:not(.primary):enabled:hover { background: rgb(150 135 115 / 0.32) }
.tools button.icon { flex: none; width: 44px }
.tools button.primary { flex: 1; font-size: 1.1em }

@container (width < 550px) {
  .bench { grid-template: "mixes" "tools" "status" / minmax(0, 1fr); gap: 8px; padding: 10px 12px 8px }
  .tools { width: auto }
  .tools button { height: 46px }
  [role="status"] { min-height: 2.7em; line-height: 1.35 }
}
