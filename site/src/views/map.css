.map-panel { display: grid; grid-template-columns: minmax(0, 1fr); gap: 10px }
.heading { display: flex; align-items: center; min-height: 34px; scroll-margin-top: 13px }
.layers { position: relative; width: 100cqw; aspect-ratio: 3 / 2 }
.picture { position: absolute; inset: 0; width: 100%; height: 100% }

footer { display: flex; flex-wrap: wrap; align-items: center; justify-content: space-between; gap: 6px 16px }
.switches { display: flex; align-items: center; gap: 16px }
footer label { gap: 6px; margin: 0; font-size: 13px }

/* The browser scrolls to a control that takes the focus. With a task open, these margins have it show
   the frame as well, and for the divider the heading too. */
.with-task { --frame-in-sight: min(66cqw, 100vh - 60px) }
.with-task :global(.divider-input) { scroll-margin-block: 56px calc(var(--frame-in-sight) - 48px) }
.with-task :global(.frame button), .with-task footer input { scroll-margin-top: calc(var(--frame-in-sight) - 48px) }

/* Lines and lettering are sized in --unit, so they look the same at any zoom, and on a phone. */
.layers { --unit: calc(1px / var(--zoom)) }
@container (max-width: 480px) { .layers { --unit: calc(1.8px / var(--zoom)) } }
