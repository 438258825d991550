path { fill: none; stroke-linejoin: round; }

.faint { stroke: var(--glass); stroke-width: 40; opacity: var(--route-opacity, 0.3); }
.blocked { stroke: var(--stop); stroke-width: 45; stroke-dasharray: 200 150; }

.stop circle { fill: var(--stop); }
.stop path { stroke: var(--paper); stroke-width: 90; }

.trace, .arrival, .outline, .ghost { color: var(--glass); }
.stopped { color: var(--stop); }

.trace { stroke: currentColor; stroke-width: var(--trace-width, 100); }
.trace.stopped { stroke-dasharray: 200 150; }
.arrival { fill: currentColor; }

.outline rect {
  fill: color-mix(in srgb, currentColor 22%, var(--paper));
  fill-opacity: 0.9;
  stroke: currentColor;
  stroke-width: 25;
}

.outline path { stroke: currentColor; stroke-width: 70; }
.ghost rect { display: none; }
.ghost path { stroke: currentColor; stroke-width: 20; opacity: 0.35; }
