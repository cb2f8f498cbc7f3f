.fryer {
  padding: var(--fryer-frame) var(--fryer-frame) 0;
  border-radius: 22px;
  background: linear-gradient(#dfe6e6, #aebabb 82%, #cfd8d8 84%, #93a0a2);
  box-shadow: 0 14px 30px #0006, inset 0 2px 0 #fff;
}

.glass {
  overflow: hidden;
  border-radius: 14px;
  background: linear-gradient(#0b2a2d, #1d4a48 52%);
  box-shadow: 0 0 0 2px #6f7b7e;
}

.knobs { display: grid; grid-template-columns: repeat(6, 1fr); justify-items: center; padding: 7px 0 9px; }

.knob {
  display: grid;
  place-content: center;
  width: 40px;
  height: 40px;
  border-radius: 50%;
  background: radial-gradient(circle at 40% 30%, #4b5a5d, #1f2a2c);
  box-shadow: 0 2px 0 #0008;
  color: var(--cream);
  font-weight: 800;
}

.knob[aria-pressed="true"] { background: var(--berry); }

@media (max-width: 640px) {
  .fryer { padding: 4px 4px 0; border-radius: 16px; }
}
