<style>
  body { font: 15px/1.45 system-ui, sans-serif; color: #1d2733; background: #f4f6f8; max-width: 62rem; margin: 2rem auto; padding: 0 1rem }
  h1 { margin-bottom: 0 }
  h2 { font-size: 1.1rem; margin: 0 0 .5rem }
  h2 small, figcaption, th, .summary { color: #5b6877; font-weight: normal }
  section { background: white; border: 1px solid #dbe1e8; border-radius: 8px; padding: 1rem; margin: 1rem 0; overflow-x: auto }
  figure { margin: 0 0 .75rem }
  figcaption { font-size: .85rem }
  svg { display: block; width: 100%; height: 90px; background: #f8fafb; overflow: visible }
  path { fill: none; stroke: currentColor; stroke-width: 2; stroke-linecap: round; stroke-linejoin: round; vector-effect: non-scaling-stroke; opacity: .75 }
  table { border-collapse: collapse; width: 100% }
  th, td { text-align: left; vertical-align: top; padding: .25rem .75rem .25rem 0; border-top: 1px solid #edf0f3 }
  td:not(:last-child) { white-space: nowrap }
  .c0 { color: #1565c0 } .c1 { color: #c2410c } .c2 { color: #15803d }
  .c3 { color: #9333ea } .c4 { color: #be185d } .c5 { color: #0e7490 }
</style>
