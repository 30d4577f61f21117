canvas { position: fixed; z-index: 5; max-width: none; translate: -50% -50%; pointer-events: none }
