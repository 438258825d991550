.carry { display: grid; gap: 0.5rem; padding-top: 0.5rem; border-top: 2px solid var(--ink); }

header { display: flex; flex-wrap: wrap; gap: 0 0.5rem; align-items: baseline; justify-content: space-between; }
h2 { margin: 0; font-size: 1rem; overflow-wrap: anywhere; }

.delivery { display: flex; justify-content: space-between; margin: -0.4rem 0 0; }

dl { display: flex; gap: 0.75rem; justify-content: space-between; margin: 0; }
dd { margin: 0; line-height: 1.9rem; }
.figure { font-size: 1rem; font-weight: 600; white-space: nowrap; }

.finding { margin: 0; }

.close-up {
  --trace-width: 25;
  width: 100%;
  max-width: 30rem;
  border: 1px solid var(--border);
  background: var(--yard);
}

.close-up :global(:is(.note, .room)) { font-size: 240px; }

input { width: 100%; min-height: 0; margin: 0; }
.pinches { display: flex; flex-wrap: wrap; gap: 0.25rem; }
.pinches button { font-weight: 400; }
.pinches [aria-pressed="true"] { box-shadow: inset 0 0 0 1px var(--glass); }
