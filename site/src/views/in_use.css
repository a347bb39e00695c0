header button { font-size: 13px }
li { display: grid; grid-template-columns: minmax(0, 1fr) auto auto; align-items: center; gap: 8px; margin-right: -6px }
li small.warning { color: var(--outline) }
.needed { display: block; margin: 0 0 3px 14px; line-height: 1.1 }
