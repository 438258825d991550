figure { max-width: 30rem; margin: 1rem auto; text-align: center; }
.back { padding: 0.15rem; border: 1px solid var(--ink); background: var(--rack); color: var(--ink); }

ol { display: grid; grid-template-columns: 100%; gap: 2px; justify-items: center; margin: 3px 0; padding: 0; }

li {
  display: flex;
  justify-content: center;
  margin: 0;
  border: 1px solid var(--glass);
  background: color-mix(in srgb, var(--glass) 10%, var(--paper));
  font-size: 0.7rem;
  line-height: 1.25;
  white-space: nowrap;
}
