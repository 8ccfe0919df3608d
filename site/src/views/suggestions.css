.suggestions { outline: 0 }
h2 { font-size: 14px }
p { margin: 6px 0 0; font-size: 13px }
ul { margin: 6px -16px 0; padding: 0; list-style: none }
li { display: grid; grid-template-columns: 1fr auto; align-items: center; gap: 2px 8px; margin: 0; padding: 9px 16px 6px; border-bottom: 1px solid var(--border) }
li:hover { background: var(--muted) }
.change { grid-column: 1 / -1; display: flex; flex-wrap: wrap; align-items: center; gap: 6px; font-size: 12.5px }
.change > span { display: flex }
.gain { color: light-dark(#15693f, #6ee7b7); font-size: 12px; font-weight: 600; line-height: 15px }
.improve { width: 100%; margin-top: 12px }
