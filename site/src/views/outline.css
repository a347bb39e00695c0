.handles, .draft { position: absolute; inset: 0; width: 100%; height: 100%; touch-action: none }
.handles { pointer-events: none }
.draft { cursor: crosshair }

/* The wide stroke can hardly be seen, and is there to make a handle easy to hit. */
circle { stroke: #10151b30; stroke-width: calc(16 * var(--unit)); paint-order: stroke; outline: none }
.corner { r: calc(7.5 * var(--unit)); fill: var(--outline) }
.middle { r: calc(4 * var(--unit)); fill: #fffc; stroke: transparent }
.handles circle { pointer-events: all; cursor: move }
.handles .middle { cursor: copy }
.handles circle:is(:hover, :focus-visible) { fill: white; stroke: #ffe566aa }

.inside { fill: var(--outline); fill-opacity: 0.18; fill-rule: evenodd }
.line { fill: none; stroke: var(--outline); stroke-width: calc(2.5 * var(--unit)); stroke-linejoin: round }

.draft-bar { display: flex; flex: 1; align-items: center; gap: 8px }
.draft-bar p { flex: 1; margin: 0; color: var(--outline); line-height: 1.2 }

.area-buttons { display: grid; grid-template-columns: auto auto; gap: 3px 6px }
.area-buttons > span { grid-column: 1 / -1; color: var(--muted-foreground); font-size: 13px }
.area-buttons > button:first-of-type { min-width: 134px }
