.handles { position: absolute; inset: 0; width: 100%; height: 100%; pointer-events: none; touch-action: none }

/* The wide stroke can hardly be seen, and is there to make a handle easy to hit. */
circle { stroke: #10151b30; stroke-width: calc(16 * var(--unit)); paint-order: stroke; outline: none }
.corner { r: calc(7.5 * var(--unit)); fill: var(--outline) }
.middle { r: calc(4 * var(--unit)); fill: #fffc; stroke: transparent }
.handles circle { pointer-events: all; cursor: move }
.handles .middle { cursor: copy }
.handles circle:is(:hover, :focus-visible) { fill: white; stroke: #ffe566aa }
