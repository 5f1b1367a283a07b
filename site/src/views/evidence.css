.tone-danger { --ink: var(--destructive); --wash: var(--destructive-soft); }
.tone-warning { --ink: var(--warning); --wash: var(--warning-soft); }
.tone-success { --ink: var(--success); --wash: var(--success-soft); }

.panel.doubt {
  gap: 0.5rem;
  background: color-mix(in oklab, var(--wash) 70%, var(--card));
  border-color: color-mix(in oklab, var(--ink) 25%, var(--card));
  overflow-wrap: anywhere;
}
h3 { display: flex; align-items: center; gap: 0.4rem; font-size: 1rem; color: var(--ink); }

.related {
  display: flex;
  align-items: start;
  gap: 0.7rem;
  width: 100%;
  padding: 0.6rem 0.75rem;
  background: var(--paper);
  border: 1px solid var(--border);
  border-radius: 0.5rem;
  text-align: start;
}
.related:hover { border-color: var(--input); }
.about { display: grid; flex: 1; white-space: normal; overflow-wrap: anywhere; }
.outcome { display: grid; justify-items: end; gap: 0.1rem; }
.closed-in { display: flex; align-items: center; gap: 0.25rem; font-weight: 500; }
