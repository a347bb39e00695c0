.area-buttons { display: grid; grid-template-columns: auto auto; gap: 3px 6px }
.area-buttons > span { grid-column: 1 / -1; color: var(--muted-foreground); font-size: 13px }
.area-buttons > button:first-of-type { min-width: 134px }
