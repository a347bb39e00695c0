.controls { display: flex; flex-wrap: wrap; align-items: end; gap: 10px 16px }
.controls > label { flex: 1 1 130px; position: relative; gap: 3px; margin: 0; font-size: 13px; font-weight: 400; color: var(--muted-foreground) }
.controls :is(input, select) { color: var(--foreground) }
.controls b { color: var(--tone); font-weight: 600 }
.controls > .tracing { flex: none; gap: 8px; align-items: center; min-height: 32px; color: var(--foreground) }
.age input { width: 100%; --primary: var(--tone); height: 32px; margin: 0; accent-color: var(--tone) }

.event-date small {
  position: absolute;
  top: calc(100% + 4px);
  z-index: 5;
  padding: 4px 8px;
  border: 1px solid var(--destructive);
  border-radius: 6px;
  background: var(--card);
  color: var(--foreground);
  white-space: nowrap;
}
