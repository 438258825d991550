.summaries { grid-column: 1 / -1; }
.summaries :global(:is(td, th)) { height: auto; padding: 0.2rem 0.5rem; font-size: 0.82rem; }
.summaries :global(tr:has([aria-current="true"])) { font-weight: 600; }
.summaries :global(.numeric) { padding-inline-end: 1.5rem; }

button { white-space: nowrap; }
input:not([type="checkbox"]) { min-width: 9rem; height: 1.75rem; min-height: 0; padding-block: 0; font-size: inherit; font-weight: 400; }
