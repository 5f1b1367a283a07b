.tally {
  display: flex;
  flex-wrap: wrap;
  align-items: center;
  gap: 0.75rem 2.5rem;
  padding: 0.7rem 1.125rem;
  background: var(--card);
  border: 1px solid var(--border);
  border-radius: 0.75rem;
}

dl { display: flex; gap: 0.5rem 3rem; margin: 0; }
dd { position: relative; margin: 0; font-size: 1.25rem; font-weight: 600; font-variant-numeric: tabular-nums; }
div + div > dd::before { content: "+"; position: absolute; inset-inline-start: -1.9rem; font-weight: 400; color: var(--muted-foreground); }
div:nth-child(2) > dd::before { content: "="; }

.bar { display: flex; flex: 1 1 14rem; height: 0.75rem; overflow: hidden; border-radius: 1rem; }
.bar span { background: var(--fill); }

@media (max-width: 40rem) {
  dl { flex: 1 1 100%; flex-wrap: wrap; justify-content: space-between; gap: 0.25rem; }
  dt.eyebrow { font-size: 0.62rem; letter-spacing: 0.02em; }
  dd { font-size: 0.9rem; }
  div + div > dd::before { display: none; }
}
