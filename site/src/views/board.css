/* The aside goes below when the bay needs the whole width. Longer codes and numbers need wider cards. */
.board {
  --lock-width: 0px;
  --stack-width: max(72px + var(--code-length) * 16px, 44px + var(--lock-width) + var(--number-length) * 7.3px);
  --quay-width: calc(var(--stack-width) + 28px);
  --scene-width: calc(max(var(--stacks), 3) * var(--stack-width) + var(--quay-width) + 2 * var(--berth-gap));
  display: flex;
  flex-wrap: wrap;
  align-items: start;
  gap: 14px;
}

.under-way { --lock-width: 14px }

aside { flex: 1 1 300px; display: grid; grid-template-columns: repeat(auto-fit, minmax(280px, 1fr)); align-items: start; gap: 12px }
.legend { display: grid; gap: 4px; margin: 0; padding: 0 6px; color: var(--muted-foreground); font-size: 12px; list-style: none }
.legend li { display: flex; align-items: center; gap: 6px; margin: 0 }
.sample { width: 13px; height: 11px; border-radius: 2px; background: var(--hazard); box-shadow: inset 0 0 0 1px #0008 }
