header { display: flex; flex-wrap: wrap; align-items: baseline; justify-content: space-between; gap: .25rem 1rem }
p { margin: 0 }
.spots { display: grid; gap: .6rem; margin: 0; padding: 0; list-style: none }
.spots li { display: grid; grid-template-columns: auto minmax(0, 1fr) 28% 1.5rem; align-items: center; gap: .75rem; margin: 0 }
.spots div { display: flex; flex-wrap: wrap; align-items: baseline; gap: 0 .75rem }
.spots a { color: inherit; font-weight: 600; text-decoration: none; overflow-wrap: anywhere }
.spots a:hover { text-decoration: underline }
.bar { height: .4rem; border-radius: 1rem; background: var(--muted) }
.bar i { display: block; height: 100%; border-radius: inherit; background: #8ea2c4 }
.score { font-family: var(--mono); text-align: end }
