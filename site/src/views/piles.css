.piles { display: grid; grid-template-columns: minmax(0, 1fr); align-content: start; gap: 1rem; outline: none; }

@media (min-width: 50rem) {
  .piles { position: sticky; top: 1rem; order: -1; max-height: calc(100dvh - 11.5rem); overflow-y: auto; scrollbar-width: thin; }
}

header { display: flex; align-items: center; justify-content: space-between; padding: 0 0.65rem 0.35rem; }

.stub {
  display: grid;
  grid-template-columns: minmax(0, 1fr) auto;
  gap: 0 0.5rem;
  width: 100%;
  padding: 0.4rem 0.65rem;
  border-radius: 0.5rem;
  text-align: start;
  outline-offset: -2px;
}
.stub > :nth-child(even) { justify-self: end; }
.stub b { font-weight: 500; }
.stub:hover { background: var(--accent); }
.stub[aria-current] { background: var(--card); box-shadow: inset 0 0 0 1.5px var(--this-claim); }
