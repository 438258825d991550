.settings {
  display: grid;
  grid-template-columns: repeat(auto-fit, minmax(min(20rem, 100%), 1fr));
  gap: 2rem 3rem;
  align-items: start;
  padding-top: 0.75rem;
}

section { display: grid; gap: 0.6rem; }
h2 { margin: 0; padding-bottom: 0.3rem; border-bottom: 1px solid var(--ink); font-size: 1.05rem; }
p { margin: 0; }

section :global(label) {
  display: flex;
  align-items: center;
  justify-content: space-between;
  font-weight: 400;
}

section :global(input) { width: 6rem; }
.long input { width: 15rem; }

.crews { margin: 0; padding: 0.5rem 0.75rem; background: var(--yard); list-style: none; }
