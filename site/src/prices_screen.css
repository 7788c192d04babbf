.calendar { display: grid; grid-template-columns: repeat(7, minmax(0, 1fr)); gap: .5rem }

.day {
  display: flex;
  flex-wrap: wrap;
  justify-content: space-between;
  align-content: space-between;
  align-items: baseline;
  min-height: 5.5rem;
  padding: .5rem;
  border: 1px solid var(--border);
  border-radius: var(--radius);
  background: var(--card);
  color: inherit;
  text-decoration: none;
}

.day.blank { border-style: dashed; background: none; color: var(--muted-foreground) }
.day:hover, .day[aria-current] { border-color: var(--ring) }
.day[aria-current] > b { color: var(--primary-text) }
.day-bars { width: 100%; --bars-height: 2.5rem; --bar-gap: 1px }

@media (width < 40rem) {
  .calendar { gap: .2rem }
  .day { min-height: 4.25rem; padding: .25rem }
  .day > small { width: 100%; font-size: .625rem }
  .day-bars { --bars-height: 1.25rem; --bar-gap: 0 }
}
