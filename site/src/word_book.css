p { margin: 6px 0 0; }
h3 { margin: 14px 0 4px; font-size: 1.05rem; }
h3 small { color: #7a4b2c; font-size: 0.8rem; font-weight: 400; }

ul {
  display: grid;
  grid-template-columns: repeat(auto-fill, minmax(4.9rem, 1fr));
  margin: 0;
  padding: 0;
  font-family: var(--font-till);
  font-size: 0.92rem;
  list-style: none;
}

li { margin: 0; white-space: nowrap; }
mark { padding: 0; border-radius: 4px; background: var(--gold); color: inherit; font-weight: 700; }

.reach { margin: 10px 0 14px; padding: 10px 12px; border-radius: 12px; background: #ffe0ea; }
.reach > :first-child { margin-top: 0; }
