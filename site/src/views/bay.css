.harbor { overflow-x: auto }

.scene {
  position: relative;
  display: flex;
  gap: var(--berth-gap);
  min-width: var(--scene-width);
  padding-left: var(--berth-gap);
  /* With `hidden`, the browser could scroll this to a card, and nobody could scroll it back. */
  overflow: clip;
  justify-content: flex-end;
  background: linear-gradient(var(--sky-high), var(--sky-low) 80%);
}

.ship { position: relative; flex: 1; min-width: 0; max-width: max(var(--stacks) * 190px, 420px) }

.stacks {
  position: relative;
  display: grid;
  grid-template-columns: repeat(var(--stacks), minmax(0, 1fr));
  height: calc(var(--tiers) * var(--tier-height) + var(--headroom));
}

.column { position: relative; margin: 0 var(--stack-gap) }
.slots, .column :global(.pile) { position: absolute; inset: 0; display: flex; flex-direction: column; justify-content: flex-end; gap: var(--box-gap) }

.slot {
  position: relative;
  display: grid;
  place-items: center;
  height: calc(var(--tier-height) - var(--box-gap));
  border: 1px dashed var(--slot-line);
  border-radius: 3px;
  color: var(--muted-foreground);
  font-size: 11px;
}

.slot.powered { border: 1px solid var(--power); background: color-mix(in srgb, var(--power) 18%, #0000) }

/* A socket stands out at the side, so that it still shows when the slot is full. */
.socket {
  position: absolute;
  bottom: 4px;
  right: -7px;
  z-index: 2;
  display: grid;
  place-items: center;
  width: 14px;
  height: 16px;
  border-radius: 4px;
  background: var(--power);
  color: #06283d;
  font-size: 10px;
  pointer-events: none;
}
