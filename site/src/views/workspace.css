.workspace { display: grid; grid-template-columns: minmax(0, 1fr) 400px; gap: 14px; align-items: start }
.stack { gap: 14px }

/* The map stays beside the list of tasks, which lights its ground. */
.map-column { position: sticky; top: 8px }

/* While a corner is held, the panels can't stretch the map's column, or scroll the page as they grow. */
.workspace.held { grid-template-rows: 100%; overflow-y: clip }
body:has(.workspace.held) { overflow-anchor: none }

@media (max-width: 960px) {
  .workspace { grid-template-columns: minmax(0, 1fr) }

  /* In one column, the results come straight after the map. */
  .stack { display: contents }
  .stack > :global(.timeline) { order: 1 }
}
