main { max-width: 110rem; margin: auto; padding: 0 min(1.25rem, 3vw) 1rem; }

.bar {
  display: flex;
  flex-wrap: wrap;
  gap: 0.25rem 1rem;
  align-items: center;
  justify-content: space-between;
  margin-bottom: 0.6rem;
  border-bottom: 1px solid var(--border);
}

.actions { display: flex; gap: 0.25rem; padding-block: 0.25rem; }

.bar :global([role="tablist"]) { align-self: end; border: 0; box-shadow: none; gap: min(1.25rem, 2.4vw); }
main :global([role="tabpanel"]) { margin: 0; padding: 0; }

/* A sheet has a title block of its own. */
@media print {
  main { padding: 0; }
  .bar, main:has(:global(.sheet)) > :global(header) { display: none; }
}
