.pictures {
  display: grid;
  grid-template-columns: repeat(auto-fit, minmax(min(17rem, 100%), 1fr));
  gap: 1rem 2rem;
  align-items: start;
  margin: 1rem 0;
}

.standing svg { display: block; width: 100%; max-height: 18rem; background: var(--yard); }
.standing p { margin: 0.3rem 0 0; font-size: 0.8rem; }
.pointer circle { fill: none; stroke: var(--stop); stroke-width: 8; }
.pointer path { fill: var(--stop); }

figure { margin: 0; text-align: center; }
.back { padding: 0.15rem; border: 1px solid var(--ink); background: var(--rack); color: var(--ink); }

ol { display: grid; grid-template-columns: 100%; gap: 2px; justify-items: center; margin: 3px 0; padding: 0; }

li {
  display: flex;
  justify-content: center;
  margin: 0;
  border: 1px solid var(--glass);
  background: color-mix(in srgb, var(--glass) 10%, var(--paper));
  font-size: 0.7rem;
  line-height: 1.25;
  white-space: nowrap;
}
