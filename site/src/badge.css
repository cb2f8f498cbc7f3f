.rosette { display: inline-flex; align-items: center; gap: 0.2em; white-space: nowrap; }
.rosette :global(svg) { flex: none; width: 1.3em; height: 1.3em; fill: var(--metal); stroke: var(--cocoa); stroke-width: 1.5; }
.bronze { --metal: #cd7f45; }
.silver { --metal: #d5dae1; }
.gold { --metal: var(--gold); }

.given-up { margin: 4px 0 0; color: #7a4b2c; font-size: 0.82rem; font-style: italic; text-align: center; }
