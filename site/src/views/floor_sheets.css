svg { --route-opacity: 0.9; display: block; width: 100%; max-height: 34rem; }
.notes { margin: 0.4rem 0; color: var(--pencil); font-size: 0.72rem; }

.area-outline path { fill: none; stroke: var(--pencil); }

.area-outline text {
  fill: var(--ink);
  stroke: var(--paper);
  paint-order: stroke;
  font-weight: 600;
}

.enlargement { padding-top: 0.75rem; break-inside: avoid; }
.enlargement h3 { margin: 0 0 0.3rem; font-size: 0.8rem; overflow-wrap: anywhere; }
.enlargement svg { max-height: none; outline: 1px solid var(--pencil); outline-offset: -1px; }
