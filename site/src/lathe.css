.lathe > header { display: flex; align-items: center; gap: 2px; padding: 6px 8px 0 14px; }
.lathe > header p { flex: 1; margin: 0; color: var(--muted-foreground); font-size: 0.85rem; }

canvas {
  display: block;
  width: 100%;
  aspect-ratio: 480 / 364;
  cursor: crosshair;
  touch-action: pan-y;
  outline-offset: -2px;
}

.materials { display: flex; justify-content: center; align-items: center; padding: 6px 0; background: #0003; }
.materials span { flex: 1 1 0; min-width: 0; color: var(--muted-foreground); font-size: 0.75rem; text-indent: 6px; }
.materials span:first-child { direction: rtl; }

.swatch {
  flex: none;
  min-width: 0;
  height: 30px;
  padding: 0;
  border-radius: 4px;
  box-shadow: inset 0 0 0 1px #171310;
  font-size: clamp(8px, 2.2vw, 10px);
  text-align: center;
  cursor: pointer;
}

.swatch.wood { background: #8a502e; color: #fff3e2; }
.swatch.brass { background: linear-gradient(#f7dd8a, #c79a35); color: #2a1d05; }
.swatch:hover { filter: brightness(1.2); }
.swatch.selected { box-shadow: inset 0 0 0 1px #171310, 0 2px 0 #fff8e8; }

.band-controls { display: flex; flex-wrap: wrap; align-items: center; justify-content: space-between; gap: 4px; padding: 8px 8px 8px 14px; }
.band-controls strong { min-width: 3.7em; font-size: 0.9rem; }
.stepper { display: flex; align-items: center; }
.stepper output { min-width: 3.3em; text-align: center; font-size: 0.9rem; font-variant-numeric: tabular-nums; }

.figures { display: grid; grid-template-columns: repeat(4, auto); justify-content: space-between; gap: 8px 10px; margin: 0; padding: 10px 14px 12px; border-top: 1px solid var(--border); }
.figures div { display: block; }
.figures dt { color: var(--muted-foreground); font-size: 0.75rem; }
.figures dd { margin: 0; font: 1.2rem var(--font-heading); white-space: nowrap; }
.figures small { font: 0.7rem var(--font-sans); color: var(--muted-foreground); }

@media (max-width: 480px) {
  .figures { grid-template-columns: 1fr 1fr; }
}
