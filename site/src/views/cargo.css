.cargo { --row-background: var(--card); max-width: 1100px; margin: 0 auto }
header { display: flex; flex-wrap: wrap; align-items: center; gap: 8px; margin-bottom: 14px }
hgroup { flex: 1 1 20rem }
h2 { font-size: 17px }
.cargo .badge { margin: 0 0 0 4px }

/* On a phone the table pulls in the margins of a row's button, as if there were only one. */
.row-buttons { display: flex; justify-content: end; gap: 8px }
.cargo .row-buttons button { flex: none; margin-inline: 0 }

/* A table that's too wide scrolls beneath its buttons. */
.cargo :global(:is(.table-actions, th:last-child)) { position: sticky; right: 0; background: var(--row-background) }
