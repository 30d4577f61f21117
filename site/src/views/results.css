.results { width: fit-content; max-width: calc(100vw - 24px); padding: 28px 28px 10px; text-align: center }

h2 { margin: 0; font-size: 1.8em }
.summary { margin: 4px 0 0; font-size: 1.1em; text-wrap: balance }
.first-try { margin: 2px 0 0; font-size: 1.1em; font-weight: 700 }
[role="status"] { min-height: 1.5em; margin: 6px 0 0 }

ol {
  display: flex;
  flex-wrap: wrap;
  justify-content: center;
  gap: 14px;
  margin: 24px 0;
  padding: 0;
  list-style: none;
}

li { display: grid; justify-items: center; gap: 2px; margin: 0 }

.plate {
  position: relative;
  overflow: hidden;
  background: var(--table);
  width: min(124px, 23vw, 16vh);
  aspect-ratio: 1;
  margin-bottom: 6px;
  padding: 6px;
  border-radius: 16px;
  box-shadow: var(--lift);
}

.swatch { position: absolute; inset: 66% 0 0; z-index: -1 }

li:nth-child(odd) .plate { rotate: -3deg }
li:nth-child(even) .plate { rotate: 2.5deg }

footer { display: flex; flex-wrap: wrap; justify-content: center; gap: 8px }
footer button { height: 44px; padding-inline: 18px }

@media (prefers-reduced-motion: no-preference) {
  li { animation: pop 0.45s cubic-bezier(0.3, 1.6, 0.5, 1) backwards }
}

@keyframes pop {
  from { scale: 0.3; opacity: 0 }
}

@media (forced-colors: active) {
  .plate { outline: 1px solid }
}
