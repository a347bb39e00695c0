.chart { position: relative; height: 84px; margin: 16px 4px 24px 40px; border-bottom: 1px solid var(--border) }
.top, .bottom { position: absolute; right: calc(100% + 6px); font-size: 11px; line-height: 0 }
.bottom { bottom: 0 }

.period { position: absolute; inset-block: 0; container-type: inline-size; background: color-mix(in srgb, var(--tone) 9%, transparent) }
.period small { position: absolute; top: calc(100% + 6px); color: var(--tone); font-size: 12px; white-space: nowrap }
.period.after small { right: 0 }
@container (max-width: 150px) { .period small { display: none } }

.event { position: absolute; inset-block: -6px; border-left: 1.5px solid white }
.event span { position: absolute; top: 100%; translate: -50%; font-size: 12px; font-weight: 600; white-space: nowrap }

.stem { position: absolute; bottom: 0; width: 1px; background: color-mix(in srgb, var(--tone) 40%, transparent); transition: height 0.25s }
.dot { position: absolute; top: -6px; left: -5.5px; width: 12px; min-width: 0; height: 12px; min-height: 0; padding: 0; border: 1.5px solid var(--tone); border-radius: 50%; background: var(--tone) }
.dot::before { content: ""; position: absolute; inset: -6px }
.excluded .dot { background: var(--card) }
.dot.used { box-shadow: 0 0 0 2px var(--card), 0 0 0 3.5px white }
.dot:is(:hover, [aria-pressed="true"]) { scale: 1.35 }
