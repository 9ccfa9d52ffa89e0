@media (min-width: 60.01rem) {
  .summary { grid-template-columns: minmax(0, 1fr) 17rem }
}
.verdict h2 { font-size: 1.4rem }
.verdict .danger { color: var(--signal-red) }
.step { color: inherit; font-weight: 600; text-decoration: none; white-space: normal }
.step:hover { text-decoration: underline }
.state { display: inline-flex; align-items: center; gap: .5rem; white-space: nowrap }
aside p { margin: 0 }
.people { padding-block: .25rem }
.reserves li { align-items: start }
.reserves b, .reserves small { white-space: normal; overflow-wrap: anywhere }
