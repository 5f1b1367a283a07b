.loader { width: min(40rem, 100vw - 1.5rem); }
.stack { --gap: 0.75rem; }

.drop {
  display: flex;
  flex-wrap: wrap;
  align-items: center;
  justify-content: center;
  gap: 0.75rem;
  padding: 1rem;
  border: 1.5px dashed var(--input);
  border-radius: 0.75rem;
}

textarea { height: 6.5rem; field-sizing: fixed; font: 0.8rem/1.5 var(--font-receipt); white-space: pre; }

.found, .unread, .problems { padding: 0.6rem 0.8rem; border-radius: 0.5rem; overflow-wrap: anywhere; }
.found { background: var(--success-soft); }
.unread { background: var(--warning-soft); }
.problems { background: var(--destructive-soft); }

.categories {
  margin: 0;
  padding: 0 0.8rem;
  list-style: none;
  columns: 17rem;
  overflow-wrap: anywhere;
  font-size: 0.875rem;
}
.categories li { break-inside: avoid; }
