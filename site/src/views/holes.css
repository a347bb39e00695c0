.steps li { display: flex; align-items: center; gap: 8px; min-height: 32px; margin-inline: -6px; padding: 1px 6px; border-radius: 8px }
.steps li:hover { background: var(--muted) }
.steps button { min-width: 56px }
.scenes { flex: 1; min-width: 0 }
.gain { font-size: 13px; white-space: nowrap }
.gain b { color: var(--clear); font-weight: 600 }

.leftovers { font-size: 13px }
.leftovers p { margin: 4px 0 2px; color: var(--muted-foreground) }
.leftovers li { display: flex; justify-content: space-between; gap: 8px }
.leftovers button { flex: 0 1 auto; height: auto; white-space: normal; text-align: start }
.leftovers small { white-space: nowrap }
.done { display: flex; align-items: center; gap: 8px; margin: 4px 0; color: var(--clear) }
