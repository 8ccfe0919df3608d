.sheets { max-width: 920px; margin: 0 auto }
.toolbar { display: flex; justify-content: flex-end; gap: 8px }
.toolbar select { width: auto }
.sheet { --row-background: var(--card); margin-top: 14px }
small { display: block; margin-top: 8px }
header { display: flex; flex-wrap: wrap; align-items: center; gap: 4px 10px }
h2 { margin: 0 auto 0 0; font-size: 17px }
p { margin: 8px 0 }
.sailed { display: flex; align-items: center; gap: 6px; font-weight: 600 }
.sailing { margin-bottom: 0 }
.sheet :global(td) { height: auto; padding-block: 4px }

/* These stand out by their words, weight and borders, which a black-and-white print keeps. */
.overbalance, .over { border: 2px solid; border-radius: 4px; color: light-dark(#b42318, #fca5a5); font-weight: 700 }
.overbalance { display: flex; align-items: center; gap: 8px; padding: 8px 12px }
.over { padding: 0 4px; font-size: 11px }

@media print {
  .toolbar { display: none }
  .sheet { margin: 0; padding: 0 14px; border: 0 }
  .sheet + .sheet { break-before: page }
  .sheet :global(:is(th, td)) { padding-inline: 5px; font-size: 12px }
  .sheet :global(td:not(.wrap)) { white-space: nowrap }
  .overbalance, .over { color: #000 }
  .hazard { outline: 1px solid; print-color-adjust: exact }
}
