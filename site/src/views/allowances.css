.allowances { display: grid; grid-template-columns: minmax(0, 1fr); align-items: start; gap: 1.25rem; }
@media (min-width: 70rem) { .allowances { grid-template-columns: minmax(0, 1fr) 22rem; } }

.allowances :global(.day-cell) { padding-inline: 0.2rem; }
.row { --gap: 1rem; }

.day {
  display: grid;
  grid-template-columns: 1fr;
  gap: 0.2rem;
  align-content: start;
  width: 100%;
  min-height: 3.25rem;
  padding: 0.25rem 0.3rem 0.35rem;
  border-radius: 0.4rem;
  background: var(--secondary);
  font-size: 0.75rem;
  white-space: nowrap;
}
.day small { font-size: inherit; line-height: 1; text-align: end; }
.day.crossed { background: var(--destructive-soft); color: var(--destructive); }
.day:hover { box-shadow: inset 0 0 0 1px var(--input); }
.day[aria-pressed="true"] { box-shadow: inset 0 0 0 1.5px var(--this-claim); }

.level { display: flex; height: 0.4rem; background: var(--card); }
.level span { background: var(--fill); }
