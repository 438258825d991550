.inspector {
  display: flex;
  flex-wrap: wrap;
  gap: 0.5rem 0.75rem;
  align-items: center;
  padding: 0.4rem 0.75rem 0.5rem;
  border: 1px solid var(--glass);
}

h2 { min-width: 5rem; margin: 0; font-size: 1rem; }
p { margin: 0; }
.inspector :global(label) { gap: 0.1rem; width: 7.5rem; font-size: 0.75rem; }

.buttons { display: flex; gap: 0.4rem; margin-inline-start: auto; }
