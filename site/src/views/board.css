.board { border: 1px solid var(--border); background: var(--yard); }

/* The whole floor fits the window's height, whatever the shape of its sheet. */
.board > :global(*) { max-width: calc(max(22rem, 100dvh - 18rem) * var(--shape)); margin: auto; }

#board { --rack-cursor: grab; display: block; width: 100%; outline: none; touch-action: none; }
#board.is-drawing { --rack-cursor: crosshair; cursor: crosshair; }

.selection { fill: none; stroke: var(--glass); stroke-width: 45; stroke-dasharray: 140 100; }
.handle { fill: var(--paper); stroke: var(--glass); stroke-width: 60; cursor: move; }
.length { fill: var(--glass); font-size: 480px; font-weight: 600; user-select: none; }
.crosshair { stroke: var(--glass); stroke-width: 1.5px; vector-effect: non-scaling-stroke; }
.grid { stroke: var(--pencil); stroke-width: 15; opacity: 0.3; }

/* On a small drawing, the zoom buttons would cover a rack. */
@media (width < 62rem) {
  .board > :global(*) { padding-bottom: 2.75rem; }
}
