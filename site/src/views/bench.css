.bench {
  display: grid;
  grid-template-columns: minmax(0, 1fr) auto;
  grid-template-areas: "mixes tools" "stakes all" "status status";
  gap: 6px 18px;
  padding: 12px 16px 10px;
  border-radius: 14px;
  background: var(--paper);
  box-shadow: var(--lift);
}

[role="status"] { grid-area: status; margin: 0; min-height: 1.5em }

/* There's always room for two gauges, so that nothing moves when the second one comes. */
.mixes {
  grid-area: mixes;
  display: grid;
  grid-auto-rows: minmax(35px, 50px);
  align-content: center;
  gap: 2px;
  height: 72px;
}

/* The second gauge is upside down, so that the two bars lie together. */
.mix {
  display: grid;
  grid-template: "numbers numbers" 18px "label bar" minmax(0, 1fr) / 6.4em minmax(0, 1fr);
  gap: 3px 8px;
}

#guide { grid-template: "label bar" minmax(0, 1fr) "numbers numbers" 18px / 6.4em minmax(0, 1fr) }

.label {
  grid-area: label;
  align-self: center;
  color: var(--muted-foreground);
  font-size: 0.93em;
  line-height: 1;
  white-space: nowrap;
}

.bar, .percent { border-radius: 5px; box-shadow: 0 0 0 1px rgb(120 110 100 / 0.45) }

.bar {
  grid-area: bar;
  display: flex;
  overflow: hidden;
  background: repeating-linear-gradient(-45deg, var(--border) 0 6px, transparent 0 12px);
}

.numbers { grid-area: numbers; display: grid; grid-auto-flow: column; grid-auto-columns: 1fr }
.numbers > div { container-type: inline-size; position: relative }

.portion { display: flex; font-size: 0.86em; line-height: 18px; white-space: pre }

.percent {
  flex: none;
  min-width: 3em;
  padding-inline: 2px;
  color: white;
  font-weight: 700;
  font-variant-numeric: tabular-nums;
  text-align: center;
}

.yellow .percent, .white .percent { color: #332e2a }

/* Where a name doesn't fit, the number's own color stands for it. Screen readers still get it. */
@container (width < 82px) {
  .pigment { position: absolute; clip-path: inset(50%) }
}

/* A button is quiet unless it's the primary one. Its row gives it a size. */
button { font-weight: 700; white-space: nowrap }
button:where(:not(.primary)) { background: rgb(150 135 115 / 0.2) }
button:where(:not(.primary):enabled):hover { background: rgb(150 135 115 / 0.32) }

/* The small notes. */
small, .stakes { color: var(--muted-foreground); font-size: 0.86em; line-height: 1.2 }

.tools { grid-area: tools; display: flex; align-items: center; justify-content: end; gap: 8px; width: clamp(290px, 38cqw, 340px) }
.tools button { height: 50px }
.tools button.icon { flex: none; width: 44px }
.tools button.primary { flex: 1; font-size: 1.1em }

/* This row has a size of its own, so that a change in its note moves no button. */
.press-all { grid-area: all; display: flex; align-items: center; gap: 10px; height: 36px; contain: inline-size }
.press-all small { flex: 1; text-align: end }
.press-all button { flex: none; height: 100%; min-height: 0 }
.press-all button:enabled { background: var(--foreground); color: var(--paper) }
.press-all button:enabled:hover { opacity: 0.85 }

/* This keeps its room once the first try is over. */
.stakes { grid-area: stakes; display: flex; align-items: center; height: 36px; margin: 0 }

/* This comes and goes in that room. It has no size of its own, so it moves nothing. */
.go-back { grid-area: stakes; display: flex; align-items: center; gap: 8px; contain: size }
.go-back button { flex: none; height: 36px; min-height: 0 }

@container (width < 700px) {
  .stakes, .go-back small { font-size: 0.79em }
}

@container (width < 550px) {
  .bench { grid-template: "mixes mixes" "tools tools" "stakes all" "status status" / 1fr 1fr; padding: 10px 12px 8px }
  .tools { width: auto }
  .tools button { height: 46px }
  [role="status"] { min-height: 2.7em; line-height: 1.35 }
}

@container (width < 500px) {
  .bench { grid-template: "mixes" "tools" "all" "status" "stakes" / minmax(0, 1fr) }
  .stakes { height: 2.4em }
  .go-back button { height: 32px }
}

/* The lowest phones have just room for all of it. */
@media (height < 360px) {
  .bench { row-gap: 4px; padding-block: 6px }
  .tools button { height: 42px }
  .press-all { height: 34px }
  [role="status"] { min-height: 2.4em; font-size: 0.93em; line-height: 1.2 }
}

@container (width < 340px) {
  .tools { gap: 6px }
  .tools button:not(.icon) { padding-inline: 8px }
}

@media (forced-colors: active) {
  .bar { outline: 1px solid }
}
