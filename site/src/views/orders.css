/* The cards share out the height of the mat and the bench, and don't add to it. */
.orders {
  display: grid;
  grid-auto-rows: minmax(68px, 138px);
  align-content: start;
  gap: 10px;
  margin: 0;
  padding: 0;
  height: 0;
  min-height: 100%;
  list-style: none;
}

.order {
  position: relative;
  display: grid;
  grid-template: minmax(0, 1fr) / 72px 76px minmax(0, 1fr);
  align-items: center;
  margin: 0;
  overflow: hidden;
  border-radius: 12px;
  background: var(--paper);
  box-shadow: var(--lift);
}

.swatch { align-self: stretch }

/* The piece lies partly over the swatch, since colors are easiest to compare where they meet. */
.slot { width: 96px; height: 96px; max-height: 100%; margin-left: -24px }

/* There's always room for a cutter's bar, so that nothing moves when one comes. */
.words { display: grid; grid-template-rows: auto auto minmax(10px, auto); gap: 2px; padding: 4px 10px 4px 2px; line-height: 1.25 }

.contents {
  display: flex;
  align-self: center;
  height: 8px;
  overflow: hidden;
  border-radius: 4px;
  box-shadow: 0 0 0 1px rgb(120 110 100 / 0.45);
}

.marks { position: absolute; top: 3px; left: 3px; display: grid; justify-items: start; gap: 3px; pointer-events: none }

.mark {
  display: flex;
  align-items: center;
  gap: 3px;
  padding: 1px 5px;
  border-radius: 8px;
  background: #332e2a;
  box-shadow: 0 0 0 1px white;
  color: #ffb3aa;
  font-size: 0.8em;
  font-weight: 700;
  white-space: nowrap;
}

.order.chosen { box-shadow: 0 0 0 3px var(--foreground), var(--lift) }
.order:has(.name:focus-visible) { outline: 3px solid var(--ring); outline-offset: 2px }

.name { padding: 0; background: none; font-weight: 700; text-align: start; outline: none }

/* The name is the button that chooses an order, and it's stretched over the whole card. */
.name::after { content: ""; position: absolute; inset: 0; cursor: pointer }

.score { display: flex; align-items: center; gap: 6px; font-weight: 700 }
small:not(.danger) { color: var(--muted-foreground) }

.note { margin: 0; padding: 10px 14px; color: var(--muted-foreground); font-size: 1.07em; line-height: 1.5 }

/* The cards are small whenever they have no column of their own. So this covers two of style.css's
   layouts: the narrow one, where everything is stacked, and the low one, where they're below the
   bench. Between them, those two take in every window that's this narrow or this low. */
@media (width < 900px) or (height < 640px) {
  .orders {
    grid-template-columns: repeat(auto-fit, minmax(max(96px, 30%), 1fr));
    grid-auto-rows: auto;
    gap: 8px;
    height: auto;
    min-height: 0;
  }

  .orders:has(.note) { grid-template-columns: 1fr 1fr }
  .note { grid-column: 1 / -1; padding-block: 4px; font-size: 1em; text-align: center }

  .order { grid-template: 44px 1fr / 1fr 1fr; align-items: start }
  .swatch { border-bottom-right-radius: 10px }
  .slot { width: 44px; margin-left: -14px }
  .words { grid-template-rows: auto minmax(1.25em, auto); grid-column: 1 / -1; padding: 5px 6px 6px; font-size: 0.88em }
  .name { font-size: 1em; line-height: 1.15 }
  .score { gap: 2px }
  small { display: none }
  .mark { font-size: 0.72em }
}

/* A high contrast theme has no shadows, so outlines stand in for them. */
@media (forced-colors: active) {
  .order, .contents { outline: 1px solid }
  .order.chosen { outline: 4px solid Highlight }
  .order:has(.name:focus-visible) { outline-style: dashed }
  .order.chosen:has(.name:focus-visible) { outline-color: Highlight }

  /* The look would write the picked name for a background that it doesn't have. */
  .name { forced-color-adjust: auto; border: 0; color: CanvasText }
}
