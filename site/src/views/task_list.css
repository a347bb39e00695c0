header label { display: flex; align-items: center; gap: 8px; margin: 0; font-size: 13px; font-weight: 400; color: var(--muted-foreground) }
header select { width: auto; color: var(--foreground) }
.totals { display: grid; margin: 0 0 4px; font-size: 13px }
.totals .warning, small.look-only { color: var(--outline) }
#tasks :global(:is(th, td)) { height: auto; padding: 5px 4px; font-size: 13px }
#tasks :global(nav) { flex-wrap: nowrap; justify-content: center; margin-top: 6px }
#tasks :global(nav > *) { flex: 0 1 32px; min-width: 0; padding-inline: 0 }
.download { width: 100%; margin-top: 8px }
#tasks :global(tr:not(:hover, :has([aria-current="true"]))) { --row-background: var(--card) }
#tasks :global(th) { background: var(--card) }
.row-link { color: var(--task); font-size: inherit; font-weight: 600 }

/* On a phone, "Look only" may have to go under the name. */
#tasks :global(td:first-child) { white-space: normal }
.look-only { white-space: nowrap }
