.chart { position: relative; isolation: isolate; height: 84px; margin: 16px 4px 24px 40px; border-bottom: 1px solid var(--border) }
.top, .bottom { position: absolute; right: calc(100% + 6px); font-size: 11px; line-height: 0 }
.bottom { bottom: 0 }

.period { position: absolute; inset-block: 0; container-type: inline-size; background: color-mix(in srgb, var(--tone) 9%, transparent) }
.period small { position: absolute; top: calc(100% + 6px); color: var(--tone); font-size: 12px; white-space: nowrap }
.period.after small { right: 0 }
@container (max-width: 150px) { .period small { display: none } }

.event { position: absolute; inset-block: -6px; border-left: 1.5px solid white }
.event span { position: absolute; top: 100%; translate: -50%; font-size: 12px; font-weight: 600; white-space: nowrap }

.stem { position: absolute; bottom: 0; width: 1px; background: color-mix(in srgb, var(--tone) 40%, transparent); transition: height 0.25s }

/* A dot's ::after is all that's drawn of it, and its ::before takes a near miss. Every ::after has to
   lie over every ::before, so a dot or a stem mustn't be scaled, faded or given a z-index itself. */
.dot { position: absolute; top: -6px; left: -5.5px; width: 12px; min-width: 0; height: 12px; min-height: 0; padding: 0; border: 0; border-radius: 50%; background: none; --fill: var(--tone) }
.dot::before { content: ""; position: absolute; inset: -6px; z-index: 1 }
.dot::after { content: ""; position: absolute; inset: 0; z-index: 2; border: 1.5px solid var(--tone); border-radius: 50%; background: var(--fill) }
.excluded .dot { --fill: var(--card) }
.dot.used::after { inset: -4px; border-color: white; box-shadow: inset 0 0 0 2.5px var(--card) }
.dot:is(:hover, [aria-pressed="true"])::after { scale: 1.35 }
.dot:focus-visible { outline: none }
.dot:focus-visible::after { outline: 2px solid var(--clear); outline-offset: 2px }
