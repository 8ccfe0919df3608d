.route :global([role=tablist]) { display: flex; gap: 0; padding: 0; overflow-x: auto }
.route :global([role=tab]) { flex: 1 0 7.5rem; display: flex; align-items: start; height: auto; margin: 0; padding: 10px 0 8px; border-radius: 0 }
.route :global([role=tab][aria-selected=true]) { background: color-mix(in srgb, var(--primary) 8%, #0000) }
.stop { position: relative; display: grid; justify-items: center; gap: 2px; width: 100% }

/* The ship's track runs from buoy to buoy. */
.stop::before { content: ""; position: absolute; inset: 10px 0 auto; border-top: 2px dotted var(--slot-line) }
:global([role=tab]:first-child) .stop::before { left: 50% }
:global([role=tab]:last-child) .stop::before { right: 50% }

.name { color: var(--foreground); font-weight: 600 }
.notes { display: flex; flex-wrap: wrap; align-items: center; justify-content: center; gap: 0 5px; color: var(--muted-foreground); font-size: 11px; font-weight: 400 }
.lopsided { display: flex; color: var(--destructive); font-size: 13px }
.sailed { display: flex; align-items: center; gap: 3px; color: var(--foreground); font-weight: 600 }
