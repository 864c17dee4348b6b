.picture { position: relative; background: radial-gradient(70% 80% at 45% 45%, #3a2c20, #1a1511); }

canvas { display: block; width: 100%; aspect-ratio: 800 / 540; cursor: grab; touch-action: pan-y; }
canvas:active { cursor: grabbing; }
canvas.moving { cursor: pointer; }

.caption, .hint { position: absolute; pointer-events: none; text-shadow: 0 1px 6px #000; }
.caption { top: 14px; left: 18px; max-width: 21rem; }
.caption h2 { margin: 0; font: 500 1.6rem var(--font-heading); letter-spacing: 0; color: #f3dca4; }
.caption p { margin: 2px 0 0; color: #d9cfbd; font-variant-numeric: tabular-nums; }
.hint { right: 0; bottom: 6px; left: 0; margin: 0; color: #c4b9a5; font-size: 0.85rem; text-align: center; }

.controls { display: flex; flex-wrap: wrap; align-items: center; gap: 10px 20px; padding: 10px 14px; border-top: 1px solid var(--border); }
.controls label { flex: 1 1 110px; gap: 0; color: var(--muted-foreground); font-size: 0.85rem; }
.controls input { width: 100%; min-width: 0; }
.controls b { color: var(--foreground); font-variant-numeric: tabular-nums; }
.buttons { display: flex; flex-wrap: wrap; gap: 8px; }
