.masthead { display: flex; flex-wrap: wrap; align-items: center; gap: 0 12px; padding: 0 16px; border-bottom: 1px solid var(--border); background: var(--card) }
.logo { display: grid; place-items: center; width: 34px; height: 34px; border-radius: 8px; background: var(--hull); color: var(--hazard); font-size: 18px }
hgroup { display: block; min-width: 0; padding: 9px 0 }
h1 { font-size: 15px; line-height: 19px }
hgroup p { margin: 0; overflow: hidden; font-size: 12px; line-height: 16px; text-overflow: ellipsis; white-space: nowrap }
main { max-width: 1720px; margin: 0 auto; padding: 14px 16px }
.tools { display: flex; gap: 2px; margin-left: auto }
.alert { margin-bottom: 14px }
