.gantry {
  --ashore: calc(100% + var(--berth-gap) + 8px);
  --ashore-width: calc(var(--quay-width) - 20px);
  --raised: 14px;
  position: absolute;
  inset: 0;
  z-index: 2;
  pointer-events: none;
}

.boom {
  position: absolute;
  inset: 8px calc(-1 * (var(--quay-width) + var(--berth-gap))) auto -8px;
  height: 18px;
  border: 3px solid var(--steel);
  border-radius: 9px 0 0 2px;
  background: var(--lattice);
}

.trolley { position: absolute; top: 30px; left: var(--ashore); width: var(--ashore-width); padding: 0 var(--stack-gap) }
.trolley::before { content: ""; position: absolute; inset: -9px 28% auto; height: 10px; border-radius: 3px; background: light-dark(#1b2a3e, #b7c4d4) }
.cables { height: var(--raised); margin: 0 36%; border-inline: 2px solid light-dark(#475569, #94a3b8) }
.spreader { height: 6px; border-radius: 2px 2px 0 0; background: repeating-linear-gradient(-45deg, #111827 0 5px, var(--hazard) 5px 10px) }

.working {
  --slot-width: calc(100% / var(--stacks));
  --slot-left: calc(var(--stack) * var(--slot-width));
  --slot-top: calc(var(--headroom) + (var(--tiers) - var(--tier) - 1) * var(--tier-height) + var(--box-gap));
  --motion: var(--lift-time) ease-in-out both;
}

.working.loading { --motion: var(--lift-time) ease-in-out both reverse }
.working .trolley { animation: travel var(--motion) }
.working .cables { animation: hoist var(--motion) }
.hanging { animation: carry var(--motion) }

.awaiting {
  position: absolute;
  top: var(--slot-top);
  left: var(--slot-left);
  width: var(--slot-width);
  padding: 0 var(--stack-gap);
  animation: await-spreader var(--motion);
}

@keyframes travel {
  0%, 88%, 100% { left: var(--ashore); width: var(--ashore-width) }
  27%, 62% { left: var(--slot-left); width: var(--slot-width) }
}

/* The trolley and the spreader take up 36px of the way down. */
@keyframes hoist {
  0%, 27%, 62%, 100% { height: var(--raised) }
  43%, 47% { height: calc(var(--slot-top) - 36px) }
}

@keyframes carry {
  0%, 44%, 100% { opacity: 0 }
  45%, 90% { opacity: 1 }
}

@keyframes await-spreader {
  0%, 45% { opacity: 1 }
  46%, 100% { opacity: 0 }
}

@media (prefers-reduced-motion: reduce) {
  .working, .working.loading { --motion: 0s both }
}
