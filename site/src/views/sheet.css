.sheet {
  max-width: 56rem;
  margin: 1rem auto;
  padding: min(2rem, 3vw);
  border: 1px solid var(--border);
  background: var(--paper);
  color: var(--ink);
  print-color-adjust: exact;
}

header { display: flex; flex-wrap: wrap; margin-bottom: 0.75rem; border: 1.5px solid var(--ink); }
header > div:not(.delivery), .delivery > div { flex: auto; padding: 0.35rem 0.6rem; outline: 0.5px solid var(--ink); }
.delivery { display: flex; flex: 100%; min-width: 0; font-weight: 600; }
.delivery > :is(:first-child, .sent) { flex: none; }
.delivery > :last-child { flex: 1; overflow-wrap: anywhere; }
header p { margin: 0; }
h2 { margin: 0; font-size: 1.1rem; }

.sheet :global(table) { font-size: 0.8rem; }
.sheet :global(:is(td, th)) { height: auto; padding: 0.22rem 0.45rem; font-size: inherit; }
.sheet :global(td:not(.wrap)) { white-space: nowrap; }

/* A figure that's set right would otherwise read as one with what starts the next column. */
.sheet :global(.numeric) { padding-inline-end: 1.5rem; }

@media print {
  .sheet { max-width: none; margin: 0; padding: 0; border: 0; }
  .sheet + .sheet { break-before: page; }
  .sheet :global(table) { font-size: 8pt; }
}
