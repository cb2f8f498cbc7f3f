.verdict { display: grid; justify-items: center; gap: 6px; font-size: 3.2rem; text-align: center; }
.verdict p { margin: 0; font-size: 1rem; }

.box {
  display: grid;
  grid-template-columns: repeat(6, minmax(0, 1fr));
  gap: 6px;
  margin: 16px 0;
  padding: 12px 10px 8px;
  border: 6px solid var(--icing);
  border-radius: 12px;
  background: #ffe9f0;
  box-shadow: inset 0 5px 8px #c72c6630;
  list-style: none;
  text-align: center;
}

.box li { margin: 0; }
.box svg { width: 100%; max-width: 90px; filter: drop-shadow(0 3px 2px #0004); }
.box small { display: grid; color: inherit; font-size: 0.78rem; }

.sums { display: grid; grid-template-columns: repeat(4, 1fr); gap: 4px; margin: 0; text-align: center; }
.sums dt { color: #7a4b2c; font-size: 0.82rem; }
.sums dd { margin: 0; font-family: var(--font-till); font-size: clamp(1.1rem, 4vw, 1.5rem); font-weight: 700; }
.sums div:nth-child(3) dd { color: var(--berry); }
.cheer { margin: 10px 0 0; color: #1c7a46; font-weight: 700; text-align: center; }
.award { display: grid; gap: 2px; text-align: center; }
.award p { margin: 0; }
.award p:first-child { margin-top: 10px; }
.award .won { font-family: var(--font-heading); font-size: 1.5rem; font-weight: 700; }

footer { display: flex; flex-wrap: wrap; justify-content: center; gap: 8px; margin-top: 18px; }

@media (max-width: 520px) {
  .box { grid-template-columns: repeat(3, minmax(0, 1fr)); }
  .box { margin: 10px 0; }
  .box svg { max-width: 56px; margin: auto; }
  .box small { display: block; }
}
