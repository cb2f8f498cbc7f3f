.shop {
  /* The fryer is as large as it can be with the counter still in the window. */
  --shop-width: clamp(940px, (100dvh - 410px) * 2.47 + 358px, 1440px);
  background: none;
  color: var(--cocoa);
}

.awning {
  position: relative;
  display: flex;
  flex-wrap: wrap;
  align-items: center;
  justify-content: space-between;
  gap: 12px;
  margin-bottom: 30px;
  padding: 8px calc(max(0px, 50% - var(--shop-width) / 2) + 12px);
  background: var(--berry);
  color: var(--cream);
}

/* The striped, scalloped edge of the awning. */
.awning::after {
  content: "";
  position: absolute;
  inset: 100% 0 auto;
  height: 20px;
  background:
    radial-gradient(22px 19px at 22px 0, var(--icing) 96%, transparent) 0 0 / 88px 100%,
    radial-gradient(22px 19px at 66px 0, var(--cream) 96%, transparent) 0 0 / 88px 100%;
  filter: drop-shadow(0 3px 2px #0005);
}

h1 { margin: 0; font-size: clamp(1rem, 4.8vw, 1.9rem); font-style: italic; white-space: nowrap; }

nav { display: flex; gap: 2px; }

nav button {
  display: flex;
  align-items: center;
  gap: 6px;
  width: auto;
  min-height: 38px;
  padding: 0 12px;
  border-radius: 19px;
  background: none;
  color: inherit;
  font-weight: 700;
  outline-color: var(--cream);
  white-space: nowrap;
}

nav button:hover { background: #0003; }

main {
  display: grid;
  /* The till widens with the text, so that its lines don't wrap. */
  grid-template-columns: minmax(0, 1fr) clamp(290px, 18.125rem, 35vw);
  align-items: start;
  gap: 24px;
  max-width: var(--shop-width);
  margin: 0 auto;
  padding: 0 12px 20px;
}

.kitchen, .wall { display: grid; grid-template-columns: minmax(0, 1fr); gap: 14px; }

.kitchen { container-type: inline-size; }

/* Only enlarged text makes a window this tall in pixels and this short in lines. The till's figures
   then need the legend's room. */
@media screen and (width > 900px) and (height >= 600px) and (height < 37.5em) {
  .wall > :global(.legend) { order: 1; }
}

@media (max-width: 900px) {
  main { grid-template-columns: minmax(0, 1fr); gap: 14px; padding-inline: 6px; }
}

@media (max-width: 820px) {
  .awning { gap: 4px; padding: 4px 4px 4px 10px; }
  nav button { padding: 0 clamp(6px, 2.4vw, 12px); }
  nav span { display: none; }
}
