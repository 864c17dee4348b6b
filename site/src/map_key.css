ul { margin: 0; padding: 0; list-style: none; font-size: 0.9rem; }
li { display: flex; align-items: center; gap: 8px; margin: 0; }
li > :global(svg) { flex: none; }

.key { display: grid; gap: 10px; margin-top: 30px; }
.blank { align-self: center; margin: 0; padding: 0 1.5rem; color: var(--muted-foreground); text-align: center; }

h3 { display: flex; justify-content: space-between; margin: 0; padding: 6px 0; color: var(--muted-foreground); font: 0.75rem var(--font-sans); letter-spacing: 0; }
.summary li { padding: 5px 0; border-top: 1px solid var(--border); }
.summary p { margin: 6px 0 0; color: var(--muted-foreground); font-size: 0.75rem; }
.summary button { margin-right: -8px; white-space: nowrap; font-weight: 400; font-variant-numeric: tabular-nums; }

.tally { display: grid; flex: 1; line-height: 1.25; }
.amount { color: var(--muted-foreground); font-size: 0.8rem; }
.amount b { color: #f3dca4; font: 1.1rem var(--font-heading); }

/* This is the width at which the map takes the whole panel, and these go below it. */
@container (max-width: 1180px) {
  .key { display: flex; flex-wrap: wrap; gap: 6px 16px; margin: 0 10px 0 14px; }
  .summary { margin: 0 10px 0 14px; }
}
