@import "stet/look";

@palette { color: #c72c66; gray: warm }

:root {
  --radius: 12px;
  --font-sans: ui-rounded, "Nunito", "Trebuchet MS", system-ui, sans-serif;
  --font-heading: Georgia, "Liberation Serif", serif;
  --font-till: ui-monospace, "Liberation Mono", "Courier New", monospace;

  --wall: #14484c;
  --grout: #103d41;
  --cream: #fff6e3;
  --cocoa: #40200f;
  --icing: #f78fb3;
  --berry: #c72c66;
  --gold: #ffc94d;
  --ember: #ff6b4a;
}

/* The shop's wall is tiled. */
body {
  min-height: 100dvh;
  background:
    radial-gradient(ellipse 60% 55% at 42% 48%, #ffd58a26, transparent),
    linear-gradient(var(--grout) 2px, transparent 0) 0 0 / 100% 44px,
    linear-gradient(90deg, var(--grout) 2px, transparent 0) 50% 0 / 88px 100%,
    var(--wall);
}

/* The counter under the fryer is drawn both for play and for the chef's lesson. */
.counter {
  display: grid;
  gap: 10px;
  padding: 12px 16px;
  border-radius: 18px;
  background: var(--cream);
  box-shadow: 0 10px 24px #0005;
}

.counter [role="status"] { display: grid; place-items: center; margin: 0; font-size: 1rem; font-weight: 600; line-height: 1.3; text-align: center; }
.counter .alarm { color: #b3260c; }

.controls { display: flex; flex-wrap: wrap; justify-content: center; gap: 8px; }
.controls button { min-width: 6.2rem; }

.controls button:not(.primary), dialog footer button:not(.primary) { background: #f5e2c0; color: var(--cocoa); }
.controls button:not(.primary, :disabled):hover, dialog footer button:not(.primary):hover { background: #ffd98a; }

dialog.confirm { border: 0; border-radius: 22px; background: var(--cream); color: var(--cocoa); }
dialog.confirm::backdrop { background: #06191bb8; }
dialog.confirm p { color: inherit; }
dialog.confirm button:not(.danger) { background: #f5e2c0; color: var(--cocoa); }

@media (max-width: 640px) {
  .counter { padding: 10px 8px; }
  .counter [role="status"] { min-height: 2.6em; font-size: 0.9rem; }
  .controls { gap: 5px; }
  .controls button { flex: 1 1 auto; gap: 4px; min-width: 0; min-height: 44px; padding-inline: 4px; }
}

@media (prefers-reduced-motion: reduce) {
  *, ::before, ::after { animation: none !important; transition: none !important; }
}
