.till {
  /* From the top of the page to the last button of the fullest till, leaving out the sales. app.css
     gives the sales the rest of the window. If you add a line to the till, add its height here,
     which is about 1.25rem. Then run test/large_text.mjs. If that fails only with large text, have
     app.css move the legend sooner. */
  --height-by-text: 41.5rem;
  /* The awning and the legend don't shrink with small text, so it's never taken as less than this. */
  --least-height: 600px;
  --height-without-sales: max(var(--height-by-text), var(--least-height));

  padding: 16px 18px 28px;
  background: #fffdf7;
  /* The paper is torn off along a row of teeth. */
  mask: conic-gradient(from -45deg at bottom, #0000, #000 1deg 89deg, #0000 90deg) 50% 0 / 16px calc(100% + 1px);
}

h2 { margin: 0; font-family: var(--font-heading); font-size: 1.35rem; font-style: italic; text-align: center; }

.flips { margin: 0 0 10px; color: #7a4b2c; font-size: 0.85rem; text-align: center; }

.goals { display: grid; gap: 4px; margin: 0; padding: 0; list-style: none; font-size: 0.92rem; }
.goals li { display: flex; align-items: center; gap: 8px; margin: 0; }
.star { color: #a8907b; font-size: 1.45rem; line-height: 1; }
.met { color: #1c6a3e; }
.met .star { color: #e09400; animation: shine 0.5s; }
@keyframes shine { 40% { scale: 1.7; rotate: 30deg; } }

.takings {
  margin: 12px 0 0;
  padding-top: 10px;
  border-top: 2px dashed #d9c9b4;
  font-family: var(--font-till);
  font-size: 0.9rem;
}

.takings dl { display: block; margin: 0; }

.marks, .rosettes { display: block; margin: 6px 0 0; color: #7a4b2c; font-family: var(--font-till); font-size: 0.82rem; }

dl div { display: flex; justify-content: space-between; gap: 12px; animation: print 0.3s; }
dt, dd { margin: 0; color: inherit; font: inherit; }
.takings .total { margin-top: 8px; padding-top: 8px; border-top: 2px dashed #d9c9b4; font-size: 1.25rem; font-weight: 700; }
@keyframes print { from { opacity: 0; translate: 0 -8px; } }

button { display: flex; margin: 10px auto 0; color: var(--berry); }
button + button { margin-top: 0; }
