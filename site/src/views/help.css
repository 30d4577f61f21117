.help { width: min(600px, 100vw - 24px); max-width: none }

header { display: flex; align-items: center; justify-content: space-between }
h2 { margin: 0 }
h3 { margin: 16px 0 8px; font-size: 1em }
ol, ul { margin-top: 8px }

.examples { display: grid; grid-template-columns: repeat(auto-fit, minmax(220px, 1fr)); gap: 8px; margin: 0 }
.examples p { display: flex; align-items: center; margin: 0 }
.arrow { margin: 0 8px; color: var(--muted-foreground) }

.ball {
  width: 24px;
  height: 24px;
  margin-right: 2px;
  border-radius: 50%;
  box-shadow: inset -2px -3px 4px rgb(0 0 0 / 0.2), 0 0 0 1px rgb(130 115 95 / 0.35);
}

.ball.mixed { width: 34px; height: 34px; margin-right: 8px }

.keys :global(dl) { display: block; columns: 2; column-gap: 32px; margin-bottom: 8px }

@media (hover: none) {
  .keys { display: none }
}
