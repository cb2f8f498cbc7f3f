.face { --ink: var(--cocoa); }
.shade-0 { --crust: #fdf3dc; }
.shade-1 { --crust: #fae5b4; }
.shade-2 { --crust: #f7d58c; }
.shade-3 { --crust: #f4b73f; }
.shade-4 { --crust: #e49a2c; }
.shade-5 { --crust: #b2621c; --ink: var(--cream); }
.shade-6 { --crust: #2b1a14; --ink: #b9a59a; }

.crust { fill: var(--crust); stroke: #4a2208; stroke-width: 2; }
.at-rest .crust { transition: fill 0.5s; }
.seam { stroke: #fff3d6; stroke-width: 7; }
.sugar { stroke: #fff; stroke-width: 4.5; stroke-linecap: round; opacity: 0.9; }
.cracks { fill: none; stroke: var(--ember); stroke-width: 2.5; stroke-linecap: round; }
.letter { fill: var(--ink); font-size: 44px; font-weight: 800; text-anchor: middle; }

.dough { fill: none; stroke: #e49a2c; stroke-width: 48; }
.flavor-0 .icing { fill: var(--icing); }
.flavor-1 .icing { fill: #6b3a1e; }
.flavor-2 .icing { fill: #9fe0d0; }
.sprinkle { stroke: #fff; stroke-width: 4; stroke-linecap: round; }
.sprinkle-1 { stroke: #ffe14d; }
.sprinkle-2 { stroke: #3aa7e0; }
.sprinkle-3 { stroke: #e8467f; }
