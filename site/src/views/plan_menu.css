.choices { display: grid; margin: -8px }
.choices :global(button) { justify-content: start; color: var(--foreground) }
