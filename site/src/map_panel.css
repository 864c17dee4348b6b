.map { container-type: inline-size; }

header { display: flex; flex-wrap: wrap; align-items: center; gap: 2px 16px; padding: 10px 14px; border-bottom: 1px solid var(--border); }
h2 { margin: 0; font: 500 1.3rem var(--font-heading); color: #f3dca4; }
header p { flex: 1 1 16rem; margin: 0; color: var(--muted-foreground); font-size: 0.85rem; }

.filling { display: flex; align-items: center; gap: 14px; }
.filling button { min-width: 11em; }
.count { display: grid; flex: 1; gap: 4px; min-width: 7.5rem; color: var(--muted-foreground); font-size: 0.8rem; font-variant-numeric: tabular-nums; }
progress { width: 100%; height: 4px; }

.sheet { display: grid; grid-template-columns: minmax(0, 1fr) 21rem; align-items: start; gap: 10px 18px; padding: 6px 14px 12px 6px; }

table { display: table; width: 100%; margin: 0; table-layout: fixed; border-collapse: separate; border-spacing: 3px; }
tr, th, td { height: auto; padding: 0; border: 0; background: none; }
th { color: var(--muted-foreground); font-size: 0.75rem; font-weight: 400; text-align: center; font-variant-numeric: tabular-nums; }
thead th { padding: 3px 0; }
thead td { width: 2.1rem; }

.square {
  display: flex;
  flex-wrap: wrap;
  place-content: center;
  align-items: center;
  gap: 2px 4px;
  width: 100%;
  min-width: 0;
  height: 54px;
  padding: 0;
  border: 2px solid transparent;
  border-radius: 6px;
  background: color-mix(in srgb, var(--tint) 26%, #14100d);
  color: #fff8e8;
  line-height: 1.1;
  cursor: pointer;
  outline-offset: 1px;
  transition: background 0.25s;
}

.square:hover { background: color-mix(in srgb, var(--tint) 38%, #14100d); }
.square[aria-disabled="true"] { background: #ffe6b409; opacity: 1; cursor: default; }
.square[aria-current="true"] { border-color: #fff8e8; }
.square :global(svg) { margin: 0; }
.square b { font-size: 0.85rem; font-weight: 500; white-space: nowrap; font-variant-numeric: tabular-nums; }
.square small { flex: 1 0 100%; color: #e4dbcb; font-size: 0.68rem; text-align: center; white-space: normal; }

@container (max-width: 1180px) {
  .sheet { grid-template-columns: minmax(0, 1fr); }
}

/* A small square has no room for its verdict's name, so the key explains its picture. */
@container (max-width: 820px) {
  .filling { flex: 1 1 100%; margin-top: 6px; }
  .sheet { padding: 4px 4px 12px 0; }
  .count { min-width: 0; }
  table { border-spacing: 2px; }
  th { font-size: 0.65rem; }
  thead td { width: 1.5rem; }
  .square { flex-flow: column; height: 44px; border-radius: 4px; }
  .square b { font-size: 0.7rem; }
  .square small, .unit { display: none; }
}
