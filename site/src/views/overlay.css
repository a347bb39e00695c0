.overlay { position: absolute; inset: 0; width: 100%; height: 100%; user-select: none }
.outside { fill: #05080c; fill-opacity: 0.13; fill-rule: evenodd }
.outline { fill: none; stroke: var(--outline); stroke-width: calc(2.5 * var(--unit)); stroke-linecap: square }
.guide { fill: none; stroke: var(--outline); stroke-width: calc(1.25 * var(--unit)); stroke-dasharray: calc(6 * var(--unit)) calc(5 * var(--unit)) }
.gains { fill: var(--clear); fill-opacity: 0.85 }
.holes rect { fill: var(--tone) }

.beyond-task { fill: #05080c; fill-opacity: 0.5; fill-rule: evenodd }

/* This is wider than the yellow line, so that both show where they run together. */
.task-edge { fill: none; stroke: var(--task); stroke-width: calc(6.5 * var(--unit)); stroke-linecap: square }
.lit { fill: var(--task); fill-opacity: 0.85 }
.squares rect { fill: none; stroke: #fffc; stroke-width: calc(1.25 * var(--unit)) }

.village, .squares text {
  fill: white;
  stroke: #10151b;
  stroke-width: calc(4 * var(--unit));
  stroke-linejoin: round;
  paint-order: stroke;
  font-weight: 600;
}
.village { font-size: calc(18 * var(--unit)); text-anchor: middle }
.squares text { fill: var(--task); font-size: calc(16 * var(--unit)) }
@container (max-width: 700px) { .squares.small text { display: none } }
