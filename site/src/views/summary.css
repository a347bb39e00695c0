.summary { display: flex; flex: 1; align-items: center; gap: 12px; min-width: 0 }
.summary > b { min-width: 2.3em; color: var(--clear); font-size: 30px; line-height: 1; letter-spacing: -0.02em }
.summary > div { flex: 1 }
.summary p { display: flex; flex-wrap: wrap; align-items: baseline; justify-content: space-between; gap: 0 12px; margin: 0 0 3px }
.bar { display: flex; height: 7px; overflow: hidden; border-radius: 4px; background: var(--muted) }
.bar i { background: var(--tone); transition: flex-grow 0.35s }

.legend { display: flex; flex-wrap: wrap; gap: 2px 16px; font-size: 13px }
.legend li::before { content: ""; display: inline-block; width: 10px; height: 10px; margin-right: 6px; border-radius: 2px; background: var(--tone) }
