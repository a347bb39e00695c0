.pairs > header { align-items: center }
.villages-first { gap: 6px; margin: -6px 0; padding-block: 6px; font-size: 13px; font-weight: 400 }
.pair { display: flex; align-items: center; gap: 10px; width: calc(100% + 12px); max-width: none; margin-inline: -6px; padding: 5px 8px; border: 1px solid transparent; border-radius: 8px; text-align: start }
.pair:hover { background: var(--muted) }
.pair[aria-pressed="true"] { border-color: var(--clear); background: color-mix(in srgb, var(--clear) 10%, transparent) }
.place { min-width: 14px; color: var(--muted-foreground); text-align: center }
.scenes { flex: 1; min-width: 0; line-height: 1.25 }
.scenes .village-share { display: block; padding-inline-start: 14px; color: var(--foreground) }
.score { display: grid; justify-items: end; line-height: 1.2; white-space: nowrap }
.score b { font-size: 18px }
footer { display: flex; justify-content: space-between; margin-top: 6px; font-size: 13px }
