/* A pixel here is a millimeter of the building. */
.indoors { fill: var(--paper); }
.outdoors { fill: var(--yard); }
.below { fill: var(--ink); opacity: 0.07; }
.walls { fill: var(--ink); }

.symbol, .scale path { fill: none; stroke: var(--pencil); stroke-width: 25; }
.symbol .string { stroke-width: 150; }
.symbol .arrow { stroke: var(--ink); stroke-width: 35; }
.symbol .window { fill: var(--paper); stroke: var(--glass); stroke-width: 35; }

text { text-anchor: middle; dominant-baseline: central; user-select: none; }

.note, .room {
  fill: var(--pencil);
  font-size: 380px;
}

.on-treads { stroke: var(--paper); stroke-width: 160; paint-order: stroke; }
.room { font-size: 420px; letter-spacing: 40px; text-transform: uppercase; }

.opening circle { fill: var(--paper); stroke: var(--ink); stroke-width: 30; }
.opening text { fill: var(--ink); font-size: 420px; font-weight: 600; }

.rack { cursor: var(--rack-cursor); }
.rack path { fill: var(--rack); stroke: var(--ink); stroke-width: 35; }
.rack text { fill: #1d252c; font-size: 480px; font-weight: 700; }
