.masthead { display: flex; flex-wrap: wrap; align-items: center; gap: 0 16px; min-height: 54px }
h1 { display: flex; align-items: center; gap: 8px; margin: 0; font-size: 20px; white-space: nowrap }
h1 :global(svg) { color: var(--clear) }
.masthead > p { margin: 0; color: var(--muted-foreground) }
.tools { display: flex; margin-inline-start: auto }

@media (max-width: 1260px) {
  .masthead { column-gap: 0; padding-block: 6px 12px }
  .masthead > p { order: 1; width: 100% }
}

@media (max-width: 680px) {
  .tools span { display: none }
  .tools button { width: 38px; min-width: 0; padding-inline: 0 }
}
