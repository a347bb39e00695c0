.draft { position: absolute; inset: 0; width: 100%; height: 100%; cursor: crosshair; touch-action: none }
.inside { fill: var(--outline); fill-opacity: 0.18; fill-rule: evenodd }
.line { fill: none; stroke: var(--outline); stroke-width: calc(2.5 * var(--unit)); stroke-linejoin: round }

.draft-bar { display: flex; flex: 1; align-items: center; gap: 8px }
.draft-bar p { flex: 1; margin: 0; color: var(--outline); line-height: 1.2 }
