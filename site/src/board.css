.unreadable { margin: 10px 0 0; color: #b3260c; font-weight: 700; text-align: center; }
.specials { display: grid; grid-template-columns: 1fr 1fr; gap: 8px; margin-top: 10px; }
.shift { display: grid; grid-template-columns: repeat(6, minmax(0, 1fr)); gap: 6px; }

h3 { margin: 16px 0 6px; font-size: 1.05rem; }
h3 small { color: #7a4b2c; font-family: var(--font-sans); font-size: 0.8rem; font-weight: 400; }

.choice {
  display: grid;
  place-content: center;
  justify-items: center;
  gap: 3px;
  padding: 9px 2px;
  border-radius: 12px;
  background: #fff;
  box-shadow: 0 2px 0 #e3cfae;
  font-size: 1.1rem;
  text-align: center;
}

.choice:hover { background: #ffe3a1; }
.choice[aria-current="true"] { box-shadow: 0 0 0 3px var(--berry); }
.choice b { font-size: 0.88rem; font-weight: 800; }
.choice small { color: #7a4b2c; font-size: 0.74rem; }
.choice .won { color: inherit; font-weight: 700; }
.specials .choice:not(:hover) { background: #ffe0ea; }
.specials b { font-size: 1.05rem; }
.tally { margin: 16px 0 0; font-weight: 700; text-align: center; }
.rosette-tally { display: flex; flex-wrap: wrap; justify-content: center; gap: 4px 16px; margin: 6px 0 0; padding: 0; font-weight: 700; list-style: none; }
.rosette-tally li { margin: 0; }

@media (max-width: 600px) {
  .shift { grid-template-columns: repeat(3, minmax(0, 1fr)); }
  h3 small { display: block; }
}
