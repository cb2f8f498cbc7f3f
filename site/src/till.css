.till {
  padding: 16px 18px 28px;
  background: #fffdf7;
  /* The paper is torn off along a row of teeth. */
  mask: conic-gradient(from -45deg at bottom, #0000, #000 1deg 89deg, #0000 90deg) 50% 0 / 16px calc(100% + 1px);
}

h2 { margin: 0; font-family: var(--font-heading); font-size: 1.35rem; font-style: italic; text-align: center; }

.flips { margin: 0 0 10px; color: #7a4b2c; font-size: 0.85rem; text-align: center; }

.goals { display: grid; gap: 4px; margin: 0; padding: 0; list-style: none; font-size: 0.92rem; }
.goals li { display: flex; align-items: center; gap: 8px; margin: 0; }
.star { color: #a8907b; font-size: 1.45rem; line-height: 1; }
.met { color: #1c6a3e; }
.met .star { color: #e09400; animation: shine 0.5s; }
@keyframes shine { 40% { scale: 1.7; rotate: 30deg; } }

.takings {
  margin: 12px 0 0;
  padding-top: 10px;
  border-top: 2px dashed #d9c9b4;
  font-family: var(--font-till);
  font-size: 0.9rem;
}

.takings dl { display: block; margin: 0; }

/* Beside the fryer, the sales get the height that the rest of the till leaves in the window. A phone
   on its side can be this wide, but not this tall. */
@media screen and (width > 900px) and (height >= 600px) {
  .takings { container-type: inline-size; }

  .sales {
    /* A reversed column stays scrolled to its end, where the newest sale is. */
    display: flex;
    flex-direction: column-reverse;
    /* The awning and the legend don't shrink with small text. */
    max-height: max(4.5lh, 100dvh - max(41.5rem, 600px));
    overflow: hidden auto;
    /* The scroll bar goes in the paper's margin, so that the prices stay in line with the total. */
    margin-inline: -4px -14px;
    padding-left: 4px;
    outline-offset: -2px;
    scrollbar-width: thin;
    scrollbar-color: #a8907b transparent;
  }

  .sales dl { width: 100cqw; }
}

.marks, .rosettes { display: block; margin: 6px 0 0; color: #7a4b2c; font-family: var(--font-till); font-size: 0.82rem; }

dl div { display: flex; justify-content: space-between; gap: 12px; animation: print 0.3s; }
dt, dd { margin: 0; color: inherit; font: inherit; }
.takings .total { margin-top: 8px; padding-top: 8px; border-top: 2px dashed #d9c9b4; font-size: 1.25rem; font-weight: 700; }
@keyframes print { from { opacity: 0; translate: 0 -8px; } }

button { display: flex; margin: 10px auto 0; color: var(--berry); }
button + button { margin-top: 0; }
