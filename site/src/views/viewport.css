.frame { position: relative; container-type: inline-size; overflow: clip; margin-inline: -14px; background: #10161c }

.divider { position: absolute; inset-block: 0; width: 2px; margin-left: -1px; background: #fffd; pointer-events: none }
.handle {
  position: absolute;
  top: 12px;
  left: 1px;
  display: grid;
  grid-template-columns: 1fr 1fr;
  width: 140px;
  translate: -50%;
  border: 1.5px solid white;
  border-radius: 99px;
  background: #10151be6;
  font-size: 13px;
  font-weight: 600;
  line-height: 28px;
  text-align: center;
}
.handle span { color: var(--tone) }
.divider-input:focus-visible + .divider .handle { outline: 3px solid var(--clear); outline-offset: 2px }

/* The slider overhangs by half its thumb, so that the thumb's middle can reach each edge. */
.divider-input { --slider-top: 6px; --slider-height: 42px; position: absolute; top: var(--slider-top); left: -70px; width: calc(100% + 140px); max-width: none; height: var(--slider-height); margin: 0; opacity: 0; pointer-events: none; touch-action: none; appearance: none }
.divider-input::-webkit-slider-thumb { width: 140px; height: var(--slider-height); border: 0; border-radius: 0; pointer-events: auto; cursor: ew-resize; appearance: none }
.divider-input::-moz-range-thumb { width: 140px; height: var(--slider-height); border: 0; border-radius: 0; pointer-events: auto; cursor: ew-resize }

.scale-bar { position: absolute; bottom: 12px; left: 14px; border-bottom: 2px solid white; color: white; font-size: 12px; white-space: nowrap; filter: drop-shadow(0 0 2px black) drop-shadow(0 0 1px black); pointer-events: none }
