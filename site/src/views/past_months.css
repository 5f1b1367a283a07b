.past { max-width: 54rem; margin-inline: auto; outline: none; }
.past > :global(* + *), article > :global(* + *) { margin-top: 1rem; }
header { display: flex; align-items: center; justify-content: space-between; }
h2 { font-size: 1.7rem; }

.link { white-space: normal; overflow-wrap: anywhere; text-align: start; }
.back { max-width: 100%; }
article { max-width: 32rem; margin-inline: auto; }

@media print { .back { display: none; } }
