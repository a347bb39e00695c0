.inspection { display: flex; flex: 1; flex-wrap: wrap; align-items: center; gap: 6px 8px }
.inspection > b { min-width: 2.3em; margin-right: 4px; color: var(--tone); font-size: 30px; line-height: 1; letter-spacing: -0.02em }
.inspection p { display: grid; flex: 1 1 200px; margin: 0; line-height: 1.2 }

.misleading { display: flex; align-items: center; gap: 12px; border-color: #ffe56640; background: #ffe5660d }
.misleading :global(svg) { flex: none; width: 26px; height: 26px; color: var(--outline) }
.misleading p { margin: 0 }
