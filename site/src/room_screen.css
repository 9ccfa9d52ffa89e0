.room { display: grid; grid-template-columns: minmax(0, 1fr) clamp(20rem, 27vw, 30rem); align-items: start }
.console { display: grid; grid-template-columns: minmax(0, 1fr); gap: 1rem; padding: 1.25rem }

.gauges { display: grid; grid-template-columns: repeat(auto-fit, minmax(9.5rem, 1fr)); gap: 1rem; margin: 0 }
.gauges > div { display: grid; align-content: space-between; padding: .6rem 1rem; border: 1px solid var(--border); border-radius: var(--radius); background: var(--card) }
.gauges dt { color: var(--muted-foreground); font-size: .8rem; font-weight: 400 }
.gauges dd { margin: 0; font: 600 1.6rem/1.3 var(--mono) }
.gauges small { font: .9rem var(--font-sans) }
.alarm dd { color: var(--signal-red) }

@media (max-width: 60rem) {
  .room { grid-template-columns: minmax(0, 1fr) }
}
