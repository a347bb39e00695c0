.task-bar { display: flex; flex: 1; align-items: center; gap: 8px }
.task-bar p { display: flex; flex: 1; flex-wrap: wrap; align-items: center; gap: 4px 16px; margin: 0; line-height: 1.2 }
.name { color: var(--task); font-size: 30px; line-height: 1; letter-spacing: -0.02em; white-space: nowrap }
.ground { display: flex; align-items: center; gap: 8px; white-space: nowrap }
