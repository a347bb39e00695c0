@import "stet/look";

@palette { color: #3ecf9a; gray: cool }

/* Blue always stands for before, orange for after, green for ground that can be compared, and violet for a task. */
:root {
  --font-size: 14px;
  --radius: 8px;
  --before: #5cb6ff;
  --after: #ffa14f;
  --neither: #f06bb5;
  --clear: #3ecf9a;
  --outline: #ffe566;
  --task: #c9a6ff;
}

.before, .lacks_before { --tone: var(--before) }
.after, .lacks_after { --tone: var(--after) }
.lacks_both { --tone: var(--neither) }
.excluded { --tone: #8b949e }
.comparable { --tone: var(--clear) }

.app { max-width: 1560px; margin-inline: auto; padding: 0 20px 40px; font-variant-numeric: tabular-nums }
.app main { display: grid; grid-template-columns: minmax(0, 1fr); gap: 14px }

.panel { --panel-padding: 12px; --panel-border: 1px; padding: var(--panel-padding) 14px; border: var(--panel-border) solid var(--border); border-radius: 12px; background: var(--card) }
.panel:focus-visible { outline: none }
.panel > header { display: flex; flex-wrap: wrap; align-items: baseline; justify-content: space-between; gap: 2px 12px; margin-bottom: 8px }
.panel h2 { margin: 0; font-size: 15px }
.panel ol, .panel ul { margin: 0; padding: 0; list-style: none }
.panel li { margin: 0 }
.panel small, .nothing { color: var(--muted-foreground) }
.nothing { margin: 8px 0 }

/* A dot's tip can lie over other dots, which the pointer still has to reach. */
.tip { pointer-events: none }

.thumbnail { flex: none; width: 56px; height: 38px; shape-rendering: crispEdges }
.thumbnail path { fill: var(--tone) }

.scene-line { display: block }
.scene-line small { display: inline-block }
.scene-line b { font-weight: 600 }
.scene-line::before { content: ""; display: inline-block; width: 8px; height: 8px; margin-right: 6px; border-radius: 50%; background: var(--tone) }

@media (max-width: 960px) { .app { padding-inline: 12px } }
