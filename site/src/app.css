.shop { background: none; color: var(--cocoa); }

.awning {
  position: relative;
  display: flex;
  align-items: center;
  justify-content: space-between;
  gap: 12px;
  margin-bottom: 30px;
  padding: 8px max(12px, 50% - 590px);
  background: var(--berry);
  color: var(--cream);
}

/* The striped, scalloped edge of the awning. */
.awning::after {
  content: "";
  position: absolute;
  inset: 100% 0 auto;
  height: 20px;
  background:
    radial-gradient(22px 19px at 22px 0, var(--icing) 96%, transparent) 0 0 / 88px 100%,
    radial-gradient(22px 19px at 66px 0, var(--cream) 96%, transparent) 0 0 / 88px 100%;
  filter: drop-shadow(0 3px 2px #0005);
}

h1 { margin: 0; font-size: clamp(1.1rem, 4.4vw, 1.9rem); font-style: italic; white-space: nowrap; }

main { max-width: 900px; margin: 0 auto; padding: 0 8px 24px; }
