.masthead { display: flex; flex-wrap: wrap; align-items: center; gap: 0 12px; padding: 0 16px; border-bottom: 1px solid var(--border); background: var(--card) }
.logo { display: grid; place-items: center; width: 34px; height: 34px; border-radius: 8px; background: var(--hull); color: var(--hazard); font-size: 18px }
hgroup { display: block; min-width: 0; padding: 9px 0 }
h1 { font-size: 15px; line-height: 19px }
hgroup p { margin: 0; overflow: hidden; font-size: 12px; line-height: 16px; text-overflow: ellipsis; white-space: nowrap }
.tools { display: flex; gap: 2px; margin-left: auto }
.screens { align-self: stretch; margin: 0 0 0 24px; border: 0; box-shadow: none }
.screens :global([role=tab]) { height: auto; min-height: 40px }

@media (max-width: 860px) {
  .masthead { column-gap: 8px; padding: 0 8px 0 12px }
  hgroup { flex: 1 }
  .screens { order: 1; width: 100%; margin: 0 }
}

@media (max-width: 480px) {
  .logo { display: none }
  .tools { gap: 0 }
  h1 { font-size: 13px }
}

@media print {
  .masthead { display: none }
}
