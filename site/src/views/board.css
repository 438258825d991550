.board { border: 1px solid var(--border); background: var(--yard); }

/* The whole floor fits the window's height, whatever the shape of its sheet. */
.board > :global(*) { max-width: calc(max(22rem, 100dvh - 18rem) * var(--shape)); margin: auto; }

#board { --rack-cursor: grab; display: block; width: 100%; outline: none; touch-action: none; }

.selection { fill: none; stroke: var(--glass); stroke-width: 45; stroke-dasharray: 140 100; }
