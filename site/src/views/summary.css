.score { display: flex; align-items: center; gap: 10px }
.score strong { min-width: 50px; padding: 0 8px; flex: none; border-radius: 8px; background: var(--hazard); color: #111827; font-size: 30px; font-weight: 800; line-height: 50px; text-align: center }
.score strong.clear { background: #15693f; color: #fff }
.score small { display: block; color: var(--muted-foreground); font-size: 12px }
.made { display: block }
.checks { display: grid; gap: 6px; margin: 12px 0 0; padding: 0; font-size: 13px; line-height: 18px; list-style: none }
li { display: flex; gap: 8px; margin: 0 }
.link { font: inherit }
.sign { color: light-dark(#15693f, #6ee7b7) }
.unmet .sign { color: light-dark(#c2410c, #fb923c) }
