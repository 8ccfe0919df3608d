.pile { display: flex; flex-direction: column; gap: var(--box-gap); margin: 0; padding: 0; list-style: none }
.pile :global(li) { flex: none; display: block; margin: 0; padding: 0; border: 0; background: none; cursor: grab }

/* The list places a held card by the window, so that one has to keep the position that it's given. */
.pile :global(li:not(.lifted)) { position: relative }
.pile :global(li.sortable-gap) { border-radius: 3px; outline: 2px solid var(--primary); outline-offset: -2px; background: color-mix(in srgb, var(--primary) 22%, #0000) }

/* The handle covers its card, so that a click or a key can pick the card up anywhere. */
.pile :global(.sortable-handle) { position: absolute; inset: 0; z-index: 1; width: 100%; height: 100%; border-radius: 3px; background: none; color: #0000; opacity: 1 }
.pile :global(.sortable-handle:hover) { background: #ffffff1f }

/* A finger needs most of the card left free, to scroll by. */
@media (pointer: coarse) {
  .pile :global(.sortable-handle) {
    inset: auto 0 0 auto;
    width: 28px;
    min-width: 0;
    height: 17px;
    min-height: 0;
    background: radial-gradient(#fff 1px, #0000 1.6px) 1px 2px / 6.5px 6.5px space #111827;
  }
}

/* A card that's being loaded shows only once the crane has set it down. */
@media (prefers-reduced-motion: no-preference) {
  .landing { animation: land var(--lift-time) }
}

@keyframes land {
  0%, 54% { opacity: 0 }
  55%, 100% { opacity: 1 }
}
