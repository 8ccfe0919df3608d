.cargo { --row-background: var(--card); max-width: 1100px; margin: 0 auto }
header { display: flex; flex-wrap: wrap; align-items: center; gap: 8px; margin-bottom: 14px }
hgroup { flex: 1 1 20rem }
h2 { font-size: 17px }
.cargo .badge { margin: 0 0 0 4px }
