.paste { width: min(40rem, 94vw); max-width: none; }
textarea { min-height: 9rem; max-height: 35dvh; font-family: ui-monospace, monospace; white-space: pre; }

.mistakes { max-height: 7rem; margin: 0; padding: 0; overflow-y: auto; color: var(--stop); list-style: none; }
.unread, .deliveries { margin: 0; overflow-wrap: anywhere; }
