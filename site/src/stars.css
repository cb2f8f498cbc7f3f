.stars { display: inline-flex; color: #a8907b; line-height: 1; }
.won { color: #e09400; animation: land 0.4s backwards; }
@keyframes land { from { scale: 2.2; rotate: -60deg; opacity: 0; } }
