ul { display: grid; grid-template-columns: repeat(auto-fill, minmax(84px, 1fr)); gap: 4px; margin: 0; padding: 6px; list-style: none; }
li { position: relative; min-width: 0; margin: 0; }
.alert { margin: 6px 6px 0; }

.tile { display: grid; grid-template: 56px auto / minmax(0, 1fr); place-items: center; gap: 0; width: 100%; padding: 3px 4px; border-radius: 8px; font-size: 0.8rem; cursor: pointer; }
.tile span { max-width: 100%; overflow: hidden; text-overflow: ellipsis; white-space: nowrap; }
.tile:hover { background: #ffe6b40f; }
.tile[aria-pressed="true"] { background: #ffe6b41c; color: #f3dca4; }
.keep { color: var(--muted-foreground); outline: 1px dashed var(--border); outline-offset: -1px; }
.keep:focus-visible { outline: 2px solid var(--ring); }
canvas { width: 56px; height: 56px; }

.remove { position: absolute; top: 0; right: 0; }
