.welcome { display: grid; justify-items: center; gap: 1rem; padding-top: clamp(1rem, 8vh, 5rem); text-align: center; }
.row { justify-content: center; }
button { min-height: 2.75rem; padding-inline: 1.25rem; font-size: 1rem; }
button:not(.primary) { background: var(--card); border: 1px solid var(--input); }

h2 { font-size: clamp(2.1rem, 5vw, 3.6rem); line-height: 1.1; letter-spacing: -0.02em; }
h2 em { color: var(--refused); white-space: nowrap; }
.lead { max-width: 44rem; font-size: 1.15rem; line-height: 1.5; color: var(--muted-foreground); }

.catches {
  display: grid;
  grid-template-columns: repeat(auto-fit, minmax(16rem, 1fr));
  gap: 2.5rem;
  width: min(100%, 62rem);
  margin-top: 2.5rem;
  padding: 0 0.5rem;
  list-style: none;
}

.slips { margin-bottom: 1.5rem; }
.slips p {
  display: flex;
  justify-content: space-between;
  padding: 1.1rem;
  font-family: var(--font-receipt);
  background: var(--paper);
  box-shadow: 0 2px 10px #0002;
  rotate: -2deg;
}
.slips p + p { rotate: 1.5deg; }
.slips p + p b { color: var(--refused); }
h3 { margin-bottom: 0.25rem; font-size: 1.15rem; }
