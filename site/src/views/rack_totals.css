.racks { display: grid; grid-template-columns: repeat(auto-fill, minmax(16.5rem, 1fr)); gap: 0.5rem; }

button {
  display: grid;
  grid-template-columns: auto auto;
  gap: 0 0.5rem;
  justify-content: space-between;
  padding: 0.35rem 0.6rem;
  border: 1px solid var(--border);
  font-size: 0.82rem;
  text-align: start;
}

button[aria-pressed="true"] { border-color: var(--glass); }
button > :nth-child(even) { text-align: end; }
