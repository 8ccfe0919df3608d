.quay { position: relative; flex: none; display: flex; flex-direction: column; justify-content: flex-end; width: var(--quay-width) }
.yard { position: relative; height: calc(var(--tiers) * var(--tier-height)); margin: 0 16px 0 12px }
.yard :global(.pile) { position: relative; height: 100%; overflow-y: auto; scrollbar-width: thin }

/* This rests a short pile on the ground, and still lets a tall one scroll. */
.yard :global(.pile)::before { content: ""; margin-top: auto }

.vacant { position: absolute; inset: auto 0 0; padding: 6px; color: var(--muted-foreground); font-size: 11px; line-height: 14px; text-align: center }

.wall {
  display: flex;
  flex-direction: column;
  align-items: center;
  gap: 1px;
  height: var(--hull-height);
  padding: 8px;
  border-top: 5px solid light-dark(#8b8f96, #5b636e);
  background: light-dark(#d5d3cd, #2c333d);
  font-size: 12px;
}

/* This is the crane's leg. */
.quay::before { content: ""; position: absolute; inset: 0 -3px var(--hull-height) auto; width: 18px; border-inline: 3px solid var(--steel); background: var(--lattice) }

.set-aside { display: grid; gap: 2px; margin: 2px 0 0; padding: 0; overflow-y: auto; font-size: 11px; line-height: 16px; list-style: none }
