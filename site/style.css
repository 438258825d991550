@import "stet/look";

@palette { color: #17608a; gray: neutral; buttons: ink }

:root {
  --radius: 2px;
  --font-size: 14px;
  --spacing: 3.5px;

  --paper: light-dark(#fff, #181c20);
  --yard: light-dark(#f1f0eb, #101316);
  --ink: light-dark(#1d252c, #dde2e6);
  --pencil: light-dark(#68717a, #939ca5);
  --glass: light-dark(#17608a, #6db9e6);
  --rack: #e9c46a;
  --stop: light-dark(#b3261e, #ff8a80);

  font-variant-numeric: tabular-nums;
}

/* Headings are lettered as they are in a drawing's title block. */
.caption {
  margin: 0;
  color: var(--pencil);
  font-size: 0.72rem;
  font-weight: 600;
  letter-spacing: 0.07em;
  text-transform: uppercase;
}

.sheet-tools {
  display: flex;
  flex-wrap: wrap;
  gap: 0.5rem;
  align-items: center;
  max-width: 56rem;
  margin: auto;
}

.sheet-tools select { width: auto; }
.sheet-tools p { flex: 1 1 20rem; margin: 0; }

@page { margin: 12mm; }

@media print {
  .sheet-tools { display: none; }
}
