.bubble { fill: #ffd884; opacity: 0; animation: rise linear infinite; }
@keyframes rise {
  20%, 90% { opacity: 0.22; }
  to { translate: 0 -170px; }
}

.surface { animation: flow 3s linear infinite; }
.tint { fill: #d9820f; opacity: 0.2; }
.ripple { fill: none; stroke: #ffd884; stroke-width: 3; opacity: 0.85; }
@keyframes flow { from { translate: -72px 0; } }

.drop { fill: #ffd884; }

.smoke { fill: #9a9491; opacity: 0; filter: blur(5px); animation: billow 2.4s ease-out infinite; }
@keyframes billow {
  25% { opacity: 0.55; }
  to { translate: 0 -160px; }
}
