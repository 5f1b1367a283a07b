.toolbar { display: flex; align-items: center; gap: 0.125rem; margin-inline-start: auto; }
@media print { .toolbar { display: none; } }
