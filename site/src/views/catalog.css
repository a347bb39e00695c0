.catalog { background: none; display: grid; grid-template-columns: minmax(0, 1fr); gap: 6px }
.catalog label { gap: 6px; margin: 0; font-size: 13px }
.catalog .scene-line { color: var(--foreground); font-weight: 600 }
.share { display: inline-flex; align-items: center; gap: 8px }
.share > i { width: 110px; height: 7px; overflow: hidden; border-radius: 4px; background: var(--muted) }
.share i i { display: block; height: 100%; background: var(--tone) }
.share b { min-width: 2.7em }
