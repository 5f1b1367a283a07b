.repaying { max-width: 54rem; margin-inline: auto; overflow-wrap: anywhere; }
.repaying > * { margin-bottom: 1rem; }
h2 { font-size: 1.7rem; }

.statement { break-inside: avoid; }
.statement header { display: flex; align-items: center; gap: 0.75rem; }
.due { display: grid; justify-items: end; margin-inline-start: auto; }
.due b { font-size: 1.35rem; line-height: 1.2; color: var(--primary-text); }

ul { padding: 0; list-style: none; }
li { display: grid; grid-template-columns: 3.25rem minmax(0, 1fr) auto; gap: 0.75rem; margin: 0; padding-block: 0.45rem; border-top: 1px solid var(--border); }
li:last-child { padding-bottom: 0; }
li button:hover { text-decoration: underline; }

.remark { font-size: 0.82rem; color: var(--muted-foreground); }
.cut .remark { color: var(--destructive); }
.amounts { display: flex; gap: 0 0.75rem; }

@media (max-width: 40rem) { .amounts { flex-direction: column; align-items: end; } }
@media print { .exports { display: none; } }
