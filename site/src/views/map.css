.map-panel { --heading-height: 34px; --row-gap: 10px; display: grid; grid-template-columns: minmax(0, 1fr); gap: var(--row-gap) }

/* A scroll to the heading brings the top edge of the panel with it. */
.heading { display: flex; align-items: center; min-height: var(--heading-height); scroll-margin-top: calc(var(--panel-padding) + var(--panel-border)) }

.layers { position: relative; width: 100cqw; aspect-ratio: 3 / 2 }
.picture { position: absolute; inset: 0; width: 100%; height: 100% }

footer { display: flex; flex-wrap: wrap; align-items: center; justify-content: space-between; gap: 6px 16px }
.switches { display: flex; align-items: center; gap: 16px }
footer label { gap: 6px; margin: 0; font-size: 13px }

/* The browser scrolls to a control that takes the focus. With a task open, scroll margins have it
   show the frame as well, so that the task's ground stays in sight. */
.with-task {
  /* From the inside of the panel's border to the top of the frame. */
  --above-frame: calc(var(--panel-padding) + var(--heading-height) + var(--row-gap));

  /* The frame is two thirds as high as it's wide. A short window shows as much of it as fits under
     the heading, with a little to spare. */
  --frame-in-sight: min(66cqw, 100vh - var(--above-frame) - 4px);

  /* A zoom button's height, with 8 px clear above and below it. */
  --button-room: 48px;
}

/* The divider is at the top of the frame, so it brings the heading, and the frame below its slider. */
.with-task :global(.divider-input) {
  scroll-margin-top: var(--above-frame);
  scroll-margin-bottom: calc(var(--frame-in-sight) - var(--slider-top) - var(--slider-height));
}

/* The zoom's buttons and the switches are at its foot, so they bring the frame above them. */
.with-task :global(.frame button), .with-task footer input { scroll-margin-top: calc(var(--frame-in-sight) - var(--button-room)) }

/* Lines and lettering are sized in --unit, so they look the same at any zoom, and on a phone. */
.layers { --unit: calc(1px / var(--zoom)) }
@container (max-width: 480px) { .layers { --unit: calc(1.8px / var(--zoom)) } }
