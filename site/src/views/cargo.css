.cargo { --background: var(--card); max-width: 1100px; margin: 0 auto }
