.step-list { counter-reset: step }
.step-row { display: flex; flex: 1; align-items: center; gap: .75rem; min-width: 0; padding-block: .35rem; counter-increment: step }
.step-row::before { content: counter(step); min-width: 1.25rem; color: var(--muted-foreground); font-family: var(--mono); text-align: end }
.step-row > div { flex: 1; min-width: 0 }
.step-row h3 { margin: 0; font-size: 1rem; overflow-wrap: anywhere }
.step-row p { margin: 0; overflow: hidden; font-size: .875rem; text-overflow: ellipsis; white-space: nowrap }
.step-row a { color: inherit; text-decoration: none }
.step-row a:hover { text-decoration: underline }
.toolbar h2 { flex: 1 }
