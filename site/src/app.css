.page { max-width: 90rem; margin-inline: auto; padding: 0 clamp(0.75rem, 2vw, 1.75rem) 2rem; }

header { display: flex; flex-wrap: wrap; align-items: center; gap: 0.25rem 2rem; padding-block: 0.75rem; }
h1 { display: flex; align-items: center; gap: 0.4rem; font-size: 1.35rem; color: var(--primary-text); }
main { display: grid; grid-template-columns: minmax(0, 1fr); gap: 1.25rem; }

.screen { margin: 0; padding: 0; }
.screens { border: 0; box-shadow: none; }

@media (max-width: 50rem) {
  header { column-gap: 0; }
  .screens { order: 1; flex-basis: 100%; }
}
/* All five tabs have to show on a phone, so a label may take two lines. */
@media (max-width: 32rem) {
  .screens { gap: 0; }
  .screens :global([role="tab"]) { flex: 1 1 auto; justify-content: center; padding-inline: 0.25rem; font-size: 0.8rem; white-space: normal; }
}
@media print { .screens { display: none; } }
