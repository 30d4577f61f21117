/* The cards share out the height of the mat and the bench, and don't add to it. */
.orders {
  display: grid;
  grid-auto-rows: minmax(84px, 138px);
  align-content: start;
  gap: 10px;
  margin: 0;
  padding: 0;
  height: 0;
  min-height: 100%;
  list-style: none;
}

.order {
  position: relative;
  display: grid;
  grid-template-columns: 72px 76px minmax(0, 1fr);
  align-items: center;
  margin: 0;
  overflow: hidden;
  border-radius: 12px;
  background: var(--paper);
  box-shadow: var(--lift);
}

.swatch { align-self: stretch }

/* The piece lies partly over the swatch, since colors are easiest to compare where they meet. */
.slot { width: 96px; height: 96px; margin: -12px 0 -12px -24px }

.words { display: grid; gap: 2px; padding: 4px 10px 4px 2px; line-height: 1.25 }

.order.chosen { box-shadow: 0 0 0 3px var(--foreground), var(--lift) }
.order:has(.name:focus-visible) { outline: 3px solid var(--ring); outline-offset: 2px }

.name { padding: 0; background: none; font-weight: 700; text-align: start; outline: none }

/* The name is the button that chooses an order, and it's stretched over the whole card. */
.name::after { content: ""; position: absolute; inset: 0; cursor: pointer }

.score { display: flex; align-items: center; gap: 6px; font-weight: 700 }
small:not(.danger) { color: var(--muted-foreground) }
