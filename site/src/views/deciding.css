textarea { min-height: 3.25rem; }

.buttons { display: flex; flex-wrap: wrap; gap: 0.5rem; }
.buttons button { flex: 1 1 30%; min-height: 2.5rem; }
@media (max-width: 32rem) { .buttons button { flex-basis: 40%; } }

.paid-already { display: flex; flex-wrap: wrap; align-items: center; gap: 0.5rem 1rem; padding-bottom: 0.75rem; border-bottom: 1px solid var(--border); }
.paid-already :global(p) { flex-basis: 100%; }

.decided { justify-items: start; overflow-wrap: anywhere; }
