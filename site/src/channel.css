.channel {
  display: block;
  width: 100%;
  cursor: pointer;
  touch-action: none;
  user-select: none;
  -webkit-user-select: none;
}

.bob { animation: bob 2.3s ease-in-out infinite alternate; }
@keyframes bob {
  from { translate: 0 -2px; rotate: -1.5deg; }
  to { translate: 0 2px; rotate: 1.5deg; }
}

.gauge { transition: opacity 0.3s; }
.in-air .gauge { opacity: 0; transition: none; }
.pip { fill: #00000038; stroke: #fff6e380; stroke-width: 1.5; }
.pip.golden { stroke: #ffc94db0; }
.pip.lit { fill: var(--cream); }
.pip.lit.golden { fill: var(--gold); }
.under-gauge .pip.lit.last { fill: var(--ember); stroke: var(--ember); }

.rail { fill: #2a1103; }
.paddle { --metal: #aeb9bb; }
.paddle.held { --metal: var(--icing); }
.paddle rect { transition: x 0.14s, width 0.14s, fill 0.14s; }
.blade { fill: var(--metal); }
.stem { fill: #6f7b7e; }
.slot { fill: #0005; }

.preview rect { fill: var(--icing); transition: x 0.14s, width 0.14s; }
.preview.burns rect { fill: var(--ember); }
.preview text { fill: #fff6e3a0; font-size: 40px; font-weight: 800; text-anchor: middle; }
.preview text.moved { fill: var(--cocoa); }

.bracket { animation: appear 0.3s; }
.bracket path { fill: none; stroke: var(--gold); stroke-width: 4; stroke-linecap: round; }
.bracket text { fill: var(--gold); font-size: 32px; font-weight: 800; letter-spacing: 2px; text-anchor: middle; }
@keyframes appear { from { opacity: 0; } }

.nudge text { fill: var(--icing); font-size: 26px; font-weight: 700; text-anchor: middle; }
.nudge path { fill: none; stroke: var(--icing); stroke-width: 4; stroke-linecap: round; stroke-linejoin: round; }
.nudge circle { fill: var(--cream); animation: sweep 2.2s ease-in-out infinite; }
@keyframes sweep {
  0%, 100% { opacity: 0; }
  15% { opacity: 1; translate: 0; }
  80% { opacity: 1; }
  80%, 100% { translate: var(--reach); }
}
