.card-dialog {
  width: min(640px, 100vw - 16px);
  max-width: none;
  padding: clamp(14px, 4vw, 26px);
  border: 0;
  border-radius: 22px;
  background: var(--cream);
  color: var(--cocoa);
}

.card-dialog::backdrop { background: #06191bb8; }
header { display: flex; align-items: center; justify-content: space-between; gap: 12px; }
h2 { margin: 0; color: var(--berry); font-family: var(--font-heading); font-size: 1.7rem; font-style: italic; }
