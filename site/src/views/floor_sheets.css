svg { --route-opacity: 0.9; display: block; width: 100%; max-height: 34rem; }
.notes { margin: 0.4rem 0; color: var(--pencil); font-size: 0.72rem; }
