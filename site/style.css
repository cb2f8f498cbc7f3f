@import "stet/look";

@palette { color: #c72c66; gray: warm }

:root {
  --radius: 12px;
  --font-sans: ui-rounded, "Nunito", "Trebuchet MS", system-ui, sans-serif;
  --font-heading: Georgia, "Liberation Serif", serif;
  --font-till: ui-monospace, "Liberation Mono", "Courier New", monospace;

  --wall: #14484c;
  --grout: #103d41;
  --cream: #fff6e3;
  --cocoa: #40200f;
  --icing: #f78fb3;
  --berry: #c72c66;
  --gold: #ffc94d;
  --ember: #ff6b4a;
}

/* The shop's wall is tiled. */
body {
  min-height: 100dvh;
  background:
    radial-gradient(ellipse 60% 55% at 42% 48%, #ffd58a26, transparent),
    linear-gradient(var(--grout) 2px, transparent 0) 0 0 / 100% 44px,
    linear-gradient(90deg, var(--grout) 2px, transparent 0) 50% 0 / 88px 100%,
    var(--wall);
}

@media (prefers-reduced-motion: reduce) {
  *, ::before, ::after { animation: none !important; transition: none !important; }
}
