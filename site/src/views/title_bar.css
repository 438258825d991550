header {
  display: flex;
  flex-wrap: wrap;
  gap: 0.5rem 2rem;
  align-items: end;
  justify-content: space-between;
  padding-block: 0.7rem 0.5rem;
  border-bottom: 2px solid var(--ink);
}

hgroup { display: block; }
h1, dd { margin: 0; font-size: 1.25rem; font-weight: 600; line-height: 1.3; }
h1 { overflow-wrap: anywhere; }

.totals { display: flex; margin: 0; }
.totals div + div { margin-left: min(1rem, 1.4vw); padding-left: min(1rem, 1.4vw); border-left: 1px solid var(--border); }
dd { white-space: nowrap; }
