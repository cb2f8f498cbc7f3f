.rosette { white-space: nowrap; }
.rosette :global(svg) { display: inline; width: 1.3em; height: 1.3em; margin-right: 0.2em; vertical-align: -0.3em; fill: var(--metal); stroke: var(--cocoa); stroke-width: 1.5; }
.bronze { --metal: #cd7f45; }
.silver { --metal: #d5dae1; }
.gold { --metal: var(--gold); }

.given-up { margin: 4px 0 0; color: #7a4b2c; font-size: 0.82rem; font-style: italic; text-align: center; }
