h3 { margin: 12px 0 2px; font-size: 1.05rem; }
p { margin: 0; line-height: 1.45; }

.example { display: flex; align-items: center; justify-content: center; gap: 14px; margin-top: 10px; font-size: 1.6rem; }
.example svg { width: min(190px, 38%); }

.rosettes { margin: 4px 0; padding: 0; list-style: none; }
.rosettes li { margin: 0; }

@media (hover: none) { .keys { display: none; } }

.legend { margin: 0; padding: 10px 12px 8px; border-radius: 14px; background: #0b2a2d; color: var(--cream); }
.legend svg { display: block; width: 100%; max-width: 280px; margin: auto; }
.legend text { fill: var(--cream); font-size: 13px; text-anchor: middle; }
.legend .golden { fill: var(--gold); font-weight: 700; }
.legend path { fill: none; stroke: var(--gold); stroke-width: 1.5; }
figcaption { margin-top: 4px; color: inherit; font-size: 0.8rem; text-align: center; }
