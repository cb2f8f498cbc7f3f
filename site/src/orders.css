.rail {
  position: relative;
  display: flex;
  /* Enlarged text may need a second row. */
  flex-wrap: wrap;
  align-items: flex-start;
  justify-content: center;
  gap: 12px clamp(5px, 1.6cqw, 18px);
  margin: 0;
  padding: 4px 2px 0;
  /* A stamp starts out three times its size. */
  overflow-x: clip;
  list-style: none;
}

.rail::after {
  content: "";
  position: absolute;
  inset: 0 0 auto;
  height: 10px;
  border-radius: 5px;
  background: linear-gradient(#f2f6f6, #8b999b);
  box-shadow: 0 2px 3px #0006;
}

.ticket {
  position: relative;
  display: grid;
  justify-items: center;
  margin: 0;
  padding: 12px clamp(7px, 1.8cqw, 22px) 6px;
  border-radius: 0 0 5px 5px;
  background: var(--cream);
  box-shadow: 0 4px 8px #0005;
  transform-origin: top;
  rotate: 1deg;
  transition: background 0.3s 0.4s;
}

.ticket:nth-child(odd) { rotate: -1deg; }
.ticket.ready { background: var(--gold); animation: swing 0.8s 0.4s; }
@keyframes swing { 25% { rotate: 5deg; } 60% { rotate: -4deg; } }

small { color: #7a4b2c; font-size: clamp(0.62rem, 2cqw, 0.78rem); white-space: nowrap; }
strong { font-size: clamp(0.95rem, 3.4cqw, 1.6rem); font-weight: 800; letter-spacing: 0.1em; line-height: 1.2; }
.featured strong { color: var(--berry); font-size: clamp(1.3rem, 5.4cqw, 2.5rem); }
.featured.ready strong { color: var(--cocoa); }
.sold strong { opacity: 0.45; }

.stamp {
  position: absolute;
  right: -6px;
  bottom: -8px;
  padding: 0 7px;
  border-radius: 5px;
  background: #1c7a46;
  color: #fff;
  font-size: clamp(0.65rem, 2cqw, 0.85rem);
  font-weight: 800;
  text-transform: uppercase;
  rotate: -9deg;
  animation: stamp 0.25s ease-in;
}

@keyframes stamp { from { scale: 3; opacity: 0; } }

/* Four tickets have to fit a phone that's 320 pixels wide. */
@container (width < 22.5rem) {
  .rail { column-gap: 3px; }
  .ticket { padding-inline: 4px; }
  strong { letter-spacing: 0.02em; }
  .featured strong { font-size: 1.1rem; }
  .stamp { right: 0; }
}
