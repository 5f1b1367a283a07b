.receipt {
  position: relative;
  margin-bottom: 8px;
  padding: 1.1rem 1.4rem 0.6rem;
  background: var(--paper);
  border-radius: 3px 3px 0 0;
  filter: drop-shadow(0 2px 4px #0003);
  overflow-wrap: anywhere;
}

/* The torn edge. */
.receipt::after {
  content: "";
  position: absolute;
  inset: 100% 0 auto;
  height: 8px;
  background: conic-gradient(from -45deg at bottom, var(--paper) 90deg, transparent 0) 50% / 16px 100%;
}

header { display: grid; gap: 0.15rem; text-align: center; }
header button { position: absolute; top: 0.5rem; right: 0.5rem; }
h2 { font-size: 1.7rem; line-height: 1.2; }

dl {
  display: grid;
  grid-template-columns: max-content 1fr;
  gap: 0.35rem 1.25rem;
  margin-block: 0.8rem 0.6rem;
  padding-block: 0.8rem;
  border-block: 1.5px dashed var(--pending);
  font: 0.85rem/1.4 var(--font-receipt);
}
dt { color: var(--muted-foreground); }
dt, dd { margin: 0; font: inherit; }
dd { text-align: end; }

.total { display: flex; flex-wrap: wrap; align-items: center; justify-content: space-between; font-family: var(--font-receipt); }
.total b { font-size: 1.6rem; }

.stamp {
  padding: 0 0.6rem;
  border: 4px double;
  border-radius: 0.4rem;
  font-size: 1.05rem;
  font-weight: 700;
  letter-spacing: 0.1em;
  text-transform: uppercase;
  rotate: -7deg;
}

@media (prefers-reduced-motion: no-preference) {
  .stamp { animation: stamp 160ms ease-in; }
}
@keyframes stamp { from { scale: 2.2; opacity: 0; } }
