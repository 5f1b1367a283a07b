@import "stet/look";

@palette { color: #1f6b52; gray: warm }

/* Each view has a sheet of its own beside it. This one has only what they share. */
:root {
  --font-heading: "Iowan Old Style", Charter, Georgia, serif;
  --font-receipt: ui-monospace, "SF Mono", Menlo, Consolas, monospace;
  --desk: light-dark(#f5f2ea, #151412);
  --paper: light-dark(#fffefb, #262420);
  --approved: light-dark(#2b8062, #58b893);
  --refused: light-dark(#c8452f, #ef8570);
  --pending: light-dark(#cfc7b4, #57524a);
  --this-claim: light-dark(#2f5f9e, #85b1ec);
}

@media screen {
  html, body { background: var(--desk); }
}

h1, h2, h3, p, ul { margin: 0; }
h1, h2 { font-family: var(--font-heading); }
dialog h2 { font-size: 1.35rem; }

.eyebrow {
  font: 600 0.72rem/1.4 var(--font-sans);
  letter-spacing: 0.07em;
  text-transform: uppercase;
  color: var(--muted-foreground);
}

.panel {
  --background: var(--card);
  display: grid;
  grid-template-columns: minmax(0, 1fr);
  align-content: start;
  gap: 0.75rem;
  padding: 1rem 1.125rem;
  background: var(--card);
  border: 1px solid var(--border);
  border-radius: 0.75rem;
}

.asking { color: var(--this-claim); }
.money { font-variant-numeric: tabular-nums; white-space: nowrap; }
.clipped { overflow: hidden; text-overflow: ellipsis; white-space: nowrap; }

/* A bar's segment and its entry in a legend take their color from the same class. */
.is-approved { --fill: var(--approved); }
.is-refused { --fill: var(--refused); }
.is-pending { --fill: var(--pending); }
.is-this-claim { --fill: var(--this-claim); }

.swatch::before {
  content: "";
  display: inline-block;
  width: 0.6rem;
  height: 0.6rem;
  margin-inline-end: 0.35rem;
  border-radius: 2px;
  background: var(--fill);
}
