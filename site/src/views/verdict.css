.drop-verdict { position: absolute; inset: 8px 12px auto; z-index: 5; display: flex; justify-content: center; pointer-events: none }
p { display: flex; align-items: center; gap: 8px; margin: 0; padding: 6px 14px; border-radius: 8px; background: #1b2a3e; color: #fff; font-weight: 600; box-shadow: 0 3px 10px #0004 }
.better { background: #15693f }
.worse { background: var(--hazard); color: #111827 }
.refused { background: #b42318 }
