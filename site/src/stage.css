.stage { container-type: inline-size; }
.picture { position: relative; background: radial-gradient(70% 80% at 45% 45%, #3a2c20, #1a1511); }

canvas { display: block; width: 100%; aspect-ratio: 800 / 540; cursor: grab; touch-action: pan-y; }
canvas:active { cursor: grabbing; }
canvas.moving { cursor: pointer; }

.caption, .hint { position: absolute; pointer-events: none; border-radius: 8px; background: #1a1511b8; }
.caption { top: 8px; left: 8px; max-width: min(24rem, 52%); padding: 6px 10px; }
.caption h2 { margin: 0; font: 500 1.6rem var(--font-heading); letter-spacing: 0; color: #f3dca4; }
.caption p { margin: 2px 0 0; color: #d9cfbd; font-variant-numeric: tabular-nums; }
.offer { margin: 6px 0 4px; pointer-events: auto; }
.hint { bottom: 6px; left: 50%; translate: -50%; margin: 0; padding: 1px 10px; white-space: nowrap; color: #c4b9a5; font-size: 0.85rem; text-align: center; }

.ways { position: absolute; top: 12px; right: 12px; display: flex; gap: 8px; }

.controls { display: flex; flex-wrap: wrap; align-items: center; gap: 10px 20px; padding: 10px 14px; border-top: 1px solid var(--border); }
.controls label, .drop { display: grid; grid-template-rows: auto 1fr; align-self: stretch; align-items: center; gap: 0; color: var(--muted-foreground); font-size: 0.85rem; line-height: 1.5; }
.controls label { flex: 99 1 110px; }
.controls input { width: 100%; min-width: 0; }
.controls b { color: var(--foreground); font-variant-numeric: tabular-nums; }
.buttons { display: flex; flex: 1 1 auto; flex-wrap: wrap; gap: 8px; }
.buttons button { flex: 1 1 auto; }

/* A small picture has no corners to spare, so the words and the buttons go above and below it. */
@container (max-width: 640px) {
  .picture { display: grid; justify-items: center; }
  .caption, .hint, .ways { position: static; translate: none; background: none; }
  .caption { order: -1; justify-self: stretch; max-width: none; min-height: 5.4rem; padding: 8px 14px 0; font-size: 0.85rem; }
  .caption h2 { font-size: 1.35rem; }
  .caption:has(.offer) h2 { margin-bottom: 8px; }
  .offer { position: absolute; top: 5px; right: 10px; margin: 0; }
  canvas { mask-image: linear-gradient(transparent, #000 8%); scroll-margin-top: 9rem; }
  .ways { order: 1; margin: 6px 0 10px; }
  .buttons { flex: 1 1 100%; }
}

/* The drop has no room beside the sliders, so it takes a row of its own. */
@container (max-width: 480px) {
  .drop { flex: 1 1 100%; grid-template: auto / auto 1fr; gap: 12px; }
  .drop .segmented { width: 100%; }
  .drop button { flex: 1; }
}
