.price-bars, .hour-axis { display: flex; gap: var(--bar-gap, 2px) }
.price-bars { height: var(--bars-height, 9rem) }
.price-bars > div, .hour-axis > div { position: relative; flex-basis: 0; min-width: 0 }
.price-bars:has(span) { margin-top: 1.25rem }

.bar {
  position: absolute;
  inset-inline: 0;
  min-height: 1px;
  border-radius: var(--bar-radius, 3px) var(--bar-radius, 3px) 0 0;
  background: color-mix(in oklab, var(--chart-1) 45%, var(--card));
}

.unpriced { background: repeating-linear-gradient(135deg, var(--warning-soft) 0 5px, transparent 5px 10px) }

/* A figure is left out where its bar is too narrow for it. */
.bar { container-type: inline-size }
.bar > span { position: absolute; bottom: 100%; inset-inline: 0; text-align: center; font-size: .75rem }
@container (width < 1.3rem) { .bar > span { display: none } }

.hour-axis { height: 1.25rem; font-size: .75rem; color: var(--muted-foreground) }
.hour-axis span { position: absolute; left: 50%; translate: -50% }
.hour-axis .date { left: 0; translate: none; padding-left: .25rem; border-left: 1px solid var(--input); white-space: nowrap }
@media (width < 40rem) { .hour-axis:has(> :nth-child(15)) > :nth-child(even) > span:not(.date) { display: none } }
