.planner {
  display: grid;
  grid-template-columns: minmax(0, 1fr) 23rem;
  gap: 0.75rem 1.25rem;
  align-items: start;
}

.floor { display: grid; grid-template-columns: minmax(0, 1fr); gap: 0.5rem; }
.toolbar { display: flex; flex-wrap: wrap; gap: 0.5rem; }
.toolbar > select { width: auto; }
.toolbar > :nth-last-child(3) { margin-inline-end: auto; }

.remarks p { min-height: 1lh; margin: 0; }
.hint { display: grid; }
.hint > span { grid-area: 1 / 1; }
.unseen { visibility: hidden; }

aside {
  display: grid;
  grid-template: max(13rem, 100dvh - 36rem) auto / minmax(0, 1fr);
  gap: 0.75rem;
}

@media (width < 62rem) {
  .planner { grid-template-columns: minmax(0, 1fr); gap: 1.25rem; }
}
