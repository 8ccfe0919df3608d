.player { display: flex; align-items: center }
.play { width: 6.4em; margin: 0 2px; padding-inline: 0 }
.strip { flex: 1 1 330px; display: flex; flex-wrap: nowrap; min-width: 0; max-width: 560px }
.strip > button { flex: none }
.ticks { flex: 1; display: flex; justify-content: center; min-width: 0; margin: 0 4px }

/* A lift off the ship stands above the line, and a lift onto it hangs below. */
.tick { position: relative; flex: 0 1 16px; min-width: 0; height: 26px; min-height: 0; padding: 0; border: 0; border-radius: 2px }
.tick::before { content: ""; position: absolute; inset: 45% 10% 2px; border-radius: 1.5px; background: var(--paint) }
.tick.off::before { inset: 2px 10% 45% }
.tick.extra::before { background: var(--hazard); box-shadow: inset 0 0 0 1px #0008 }
.tick[aria-current=true] { background: var(--foreground) }
