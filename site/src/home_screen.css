main { max-width: 66rem }
.cards { display: grid; grid-template-columns: repeat(auto-fill, minmax(min(100%, 19rem), 1fr)); gap: 1rem; padding: 0; list-style: none }
.cards li { position: relative; display: flex; flex-direction: column; align-items: start; gap: .6rem; margin: 0 }
.cards li:hover { border-color: var(--primary) }
.cards h3 { margin: 0; font-size: 1.05rem; overflow-wrap: anywhere }
.cards h3 a { color: inherit; text-decoration: none }
.cards h3 a::after { content: ""; position: absolute; inset: 0 }
.cards p { margin: 0 }
.strip { display: flex; flex-wrap: wrap; align-self: stretch; gap: .45rem; padding: .65rem .75rem; border-radius: var(--radius); background: #0b1220 }
