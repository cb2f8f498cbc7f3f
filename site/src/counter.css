.offers { display: flex; flex-wrap: wrap; align-items: center; justify-content: center; gap: 6px 8px; min-height: 42px; outline: none; }
.none { margin: 0; color: #8a6a52; font-style: italic; }

.tag {
  display: inline-flex;
  align-items: center;
  gap: 0.5em;
  width: auto;
  min-height: 42px;
  padding: 0 16px;
  border-radius: 21px;
  background: #ffe3a1;
  box-shadow: 0 2px 0 #c9962b;
  color: var(--cocoa);
  animation: pop 0.25s 0.3s backwards;
}

.tag b { font-weight: 800; letter-spacing: 0.04em; }
.tag.featured, .tag.side { background: var(--gold); }
.tag.all { background: #1c7a46; box-shadow: 0 2px 0 #0f4d2a; color: #fff; }
.tag:hover { filter: brightness(1.06); }
@keyframes pop { from { opacity: 0; translate: 0 6px; } }

@media (max-width: 640px) {
  .tag { padding: 0 11px; font-size: 0.85rem; }
}
