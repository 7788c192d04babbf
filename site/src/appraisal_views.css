.range-summary { display: grid; gap: .75rem; --range-height: .875rem }
.range-summary dl { display: grid; grid-template-columns: 40% 40%; justify-content: space-between; margin: 0; text-align: center }
.range-summary dt { font-size: .875rem; font-weight: 400; color: var(--muted-foreground) }
.range-summary dd { margin: 0; font-size: 1.375rem; font-weight: 650; font-variant-numeric: tabular-nums }
.verdict { display: flex; flex-wrap: wrap; align-items: center; justify-content: center; gap: .5rem; max-width: none; margin-top: .25rem }

.night { display: grid; grid-template-columns: minmax(0, 1fr); gap: .25rem; margin: 0; --bars-height: 7rem }
.night.crowded { --bar-gap: 0; --bar-radius: 0 }
.way { display: flex; gap: var(--bar-gap, 2px); height: 1.75rem; margin-bottom: .25rem }
.way > div { position: relative; flex-basis: 0; min-width: 0; overflow: hidden; border-radius: var(--bar-radius, 3px); background: var(--muted); container-type: inline-size }
.way span { position: absolute; inset: 0; display: grid; place-content: center; font-size: .75rem; font-weight: 600 }
@container (width < 1.3rem) { .way span { display: none } }
.fill { height: 100% }
.cheapest .fill { background: color-mix(in oklab, var(--cheap) 55%, var(--card)) }
.dearest .fill { background: color-mix(in oklab, var(--dear) 55%, var(--card)) }

.parts > p { max-width: none; margin-block: 1.5rem .5rem }
