.figure { display: block; width: 100%; height: 100%; overflow: visible }

.side { translate: 0 2.5px; filter: brightness(0.68) drop-shadow(0.5px 1px 1px rgb(0 0 0 / 0.4)) }
.top { stroke: rgb(255 255 255 / 0.22); stroke-width: 0.8 }

circle { fill: rgb(0 0 0 / 0.5); filter: drop-shadow(0 0.8px 0 rgb(255 255 255 / 0.4)) }
.outline ~ circle { fill: var(--muted-foreground); filter: none }

.outline {
  fill: var(--paper);
  stroke: var(--muted-foreground);
  stroke-width: 1.3;
  stroke-dasharray: 3 3;
  stroke-linecap: round;
}

.stars { display: inline-flex; color: var(--muted-foreground); font-size: 1.1em }
.stars > span { display: flex; opacity: 0.45 }
.stars > .earned { color: #d9900a; opacity: 1 }
.earned :global(svg) { fill: #fcc526 }
