.order {
  display: flex;
  flex-direction: column;
  gap: 0.4rem;
  min-height: 0;
}

header { display: flex; align-items: center; justify-content: space-between; min-height: 1.5rem; }

.order :global(ul) { gap: 0; margin: 0; padding: 0; overflow-y: auto; border-block: 1px solid var(--border); }

.order :global(li) {
  display: flex;
  flex: none;
  flex-wrap: wrap;
  align-items: center;
  gap: 0;
  min-height: 0;
  padding: 0;
  border: 0;
  border-bottom: 1px solid var(--border);
  border-radius: 0;
}

.order :global(li:has([aria-pressed="true"])) {
  background: color-mix(in srgb, var(--glass) 14%, var(--paper));
}

.order :global(li > button) { min-height: 0; max-height: 1.75rem; }

h3 {
  order: -1;
  flex: 100%;
  margin: 0;
  padding: 0.2rem 0.5rem;
  overflow: hidden;
  background: var(--yard);
  font-size: 0.82rem;
  font-weight: 400;
  text-overflow: ellipsis;
  white-space: nowrap;
}

h3 .caption { margin-inline-end: 0.25rem; color: var(--ink); }
.sent { margin-inline-end: 0.25rem; font-weight: 600; }

.pane {
  display: grid;
  grid-template-columns: 1fr 1fr 6rem 5.2rem;
  gap: 0.4rem;
  flex: 1;
  min-width: 0;
  padding: 0.25rem 0.5rem 0.25rem 0.2rem;
  font-size: 0.82rem;
  text-align: start;
}

.pane > * { overflow: hidden; text-overflow: ellipsis; white-space: nowrap; }
.walk { text-align: end; }
.walk:is(.danger, .warning) { font-weight: 600; }
