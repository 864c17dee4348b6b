.chart { margin: 0; padding: 8px 14px 10px; border-top: 1px solid var(--border); color: var(--muted-foreground); font-size: 0.75rem; }
.scales, figcaption { display: flex; flex-wrap: wrap; gap: 0 14px; font-size: inherit; font-variant-numeric: tabular-nums; }
.scales .end { margin-left: auto; }
.speed { color: #f0c75e; }
.lean { color: #bfe6ee; }

svg { display: block; width: 100%; height: 76px; margin: 4px 0 6px; border-radius: 4px; background: #0004; }
polyline { fill: none; stroke: currentColor; stroke-width: 1.5; stroke-linejoin: round; vector-effect: non-scaling-stroke; }
rect { shape-rendering: crispEdges; }

figcaption { margin: 0; }
i { display: inline-block; width: 8px; height: 8px; margin-right: 5px; border-radius: 2px; }
