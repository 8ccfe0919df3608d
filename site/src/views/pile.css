/* Only this sheet uses extra/sortable's class names. state/holding.stet lists what it makes up for. */
.pile { display: flex; flex-direction: column; gap: var(--box-gap); margin: 0; padding: 0; list-style: none }
.pile :global(li) { flex: none; display: block; margin: 0; padding: 0; border: 0; background: none; cursor: grab }
.pile :global(li.sortable-gap) { border-radius: 3px; outline: 2px solid var(--primary); outline-offset: -2px; background: color-mix(in srgb, var(--primary) 22%, #0000) }

/* "By the window": the handle and the areas for clicks below are placed by their row, but a held row
   has to keep the position that the list gives it. */
.pile :global(li:not(.lifted)) { position: relative }

/* The handle covers its card, so that a click or a key can pick the card up anywhere. */
.pile :global(.sortable-handle) { position: absolute; inset: 0; z-index: 1; width: 100%; height: 100%; border-radius: 3px; background: none; color: #0000; opacity: 1 }
.pile :global(.sortable-handle:hover) { background: #ffffff1f }

/* A finger needs most of the card left free, to scroll by. */
@media (pointer: coarse) {
  .pile :global(.sortable-handle) {
    inset: auto 0 0 auto;
    width: 28px;
    min-width: 0;
    height: 17px;
    min-height: 0;
    background: radial-gradient(#fff 1px, #0000 1.6px) 1px 2px / 6.5px 6.5px space #111827;
  }
}

/* "A bare click": the next four rules work together, while a card that was clicked or tapped is
   held. Each card takes the clicks just above it, and the top one those on the empty slots. */
.stacked.choosing > :global(li:not(.lifted))::before { content: ""; position: absolute; inset: auto 0 100%; height: var(--box-gap) }
.stacked.choosing > :global(:nth-child(1 of .sortable-row):not(.lifted))::before { height: calc(var(--tiers) * var(--tier-height) + var(--headroom)) }

/* If the top card is the held one, such a click misses the list, and so is "an outside click". */
.stacked.choosing:global(:has(> .lifted:nth-child(1 of .sortable-row))) { pointer-events: none }
.stacked.choosing > :global(li) { pointer-events: auto }

/* A card that's being loaded shows only once the crane has set it down. */
@media (prefers-reduced-motion: no-preference) {
  .landing { animation: land var(--lift-time) }
}

@keyframes land {
  0%, 54% { opacity: 0 }
  55%, 100% { opacity: 1 }
}
