.map-panel { display: grid; grid-template-columns: minmax(0, 1fr); gap: 10px }
.heading { display: flex; align-items: center; min-height: 34px; scroll-margin-top: 13px }
.frame { position: relative; container-type: inline-size; overflow: clip; margin-inline: -14px; background: #10161c }
.layers { position: relative; width: 100cqw; aspect-ratio: 3 / 2 }
.picture { position: absolute; inset: 0; width: 100%; height: 100% }

footer { display: flex; flex-wrap: wrap; align-items: center; justify-content: space-between; gap: 6px 16px }
.switches { display: flex; align-items: center; gap: 16px }
footer label { gap: 6px; margin: 0; font-size: 13px }

.divider { position: absolute; inset-block: 0; width: 2px; margin-left: -1px; background: #fffd; pointer-events: none }
.handle {
  position: absolute;
  top: 12px;
  left: 1px;
  display: grid;
  grid-template-columns: 1fr 1fr;
  width: 140px;
  translate: -50%;
  border: 1.5px solid white;
  border-radius: 99px;
  background: #10151be6;
  font-size: 13px;
  font-weight: 600;
  line-height: 28px;
  text-align: center;
}
.handle span { color: var(--tone) }
.divider-input:focus-visible + .divider .handle { outline: 3px solid var(--clear); outline-offset: 2px }

/* The slider overhangs by half its thumb, so that the thumb's middle can reach each edge. */
.divider-input { position: absolute; top: 6px; left: -70px; width: calc(100% + 140px); max-width: none; height: 42px; margin: 0; opacity: 0; pointer-events: none; touch-action: none; appearance: none }
.divider-input::-webkit-slider-thumb { width: 140px; height: 42px; border: 0; border-radius: 0; pointer-events: auto; cursor: ew-resize; appearance: none }
.divider-input::-moz-range-thumb { width: 140px; height: 42px; border: 0; border-radius: 0; pointer-events: auto; cursor: ew-resize }

/* The browser scrolls to a control that takes the focus. With a task open, these margins have it show
   the frame as well, and for the divider the heading too. */
.with-task { --frame-in-sight: min(66cqw, 100vh - 60px) }
.with-task .divider-input { scroll-margin-block: 56px calc(var(--frame-in-sight) - 48px) }
.with-task .frame :global(button), .with-task footer input { scroll-margin-top: calc(var(--frame-in-sight) - 48px) }

.scale-bar { position: absolute; bottom: 12px; left: 14px; border-bottom: 2px solid white; color: white; font-size: 12px; white-space: nowrap; filter: drop-shadow(0 0 2px black) drop-shadow(0 0 1px black); pointer-events: none }

/* Lines and lettering are sized in --unit, so they look the same at any zoom, and on a phone. */
.layers { --unit: calc(1px / var(--zoom)) }
@container (max-width: 480px) { .layers { --unit: calc(1.8px / var(--zoom)) } }
