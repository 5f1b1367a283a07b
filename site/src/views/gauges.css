.gauge { display: grid; grid-template-columns: minmax(0, 1fr); gap: 0.3rem; }
p { display: flex; justify-content: space-between; gap: 1rem; }

.track { position: relative; display: flex; height: 0.7rem; background: var(--secondary); }
.part { background: var(--fill); box-shadow: inset -1px 0 var(--card); transition: background-color 300ms, width 300ms; }

.overflow { position: absolute; inset-block: 0; background: var(--refused); }
.beyond { position: absolute; inset: -3px 0 -3px auto; border-left: 2px solid var(--foreground); }

ul { display: flex; flex-wrap: wrap; gap: 0 0.9rem; padding: 0; list-style: none; font-size: 0.78rem; color: var(--muted-foreground); }
li { margin: 0; }
