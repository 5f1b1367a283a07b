.reviewing, article, article > div { display: grid; grid-template-columns: minmax(0, 1fr); align-items: start; gap: 1rem; }
#claim { outline: none; }

@media (min-width: 50rem) {
  .reviewing { grid-template-columns: 17rem minmax(0, 1fr); gap: 1.25rem; }
}

/* With room, the evidence stands beside the receipt. Otherwise it's read before the buttons. */
@media (min-width: 70rem) {
  article { grid-template: "paper evidence" auto "actions evidence" 1fr / minmax(0, 1fr) minmax(0, 1.05fr); column-gap: 1.25rem; }
  .paper { grid-area: paper; }
  .evidence { grid-area: evidence; }
  .actions { grid-area: actions; }
}

.panel.finished { justify-items: center; gap: 1rem; padding-block: 5rem; text-align: center; }
.finished h2 { font-size: 2rem; }
.seal { width: 4rem; height: 4rem; color: var(--approved); }
