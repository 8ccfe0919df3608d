.board { display: grid; grid-template-columns: minmax(0, 1fr) 304px; align-items: start; gap: 14px }
aside { display: grid; align-items: start; gap: 12px }
.legend { display: grid; gap: 4px; margin: 0; padding: 0 6px; color: var(--muted-foreground); font-size: 12px; list-style: none }
.legend li { display: flex; align-items: center; gap: 6px; margin: 0 }
.sample { width: 13px; height: 11px; border-radius: 2px; background: var(--hazard); box-shadow: inset 0 0 0 1px #0008 }

@media (max-width: 1240px) {
  .board { grid-template-columns: minmax(0, 1fr) }
  aside { grid-template-columns: repeat(auto-fit, minmax(280px, 1fr)) }
}
