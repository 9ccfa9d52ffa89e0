.instructions { display: grid; grid-template-columns: minmax(0, 1fr); gap: .75rem; line-height: 1.6 }
p { margin: 0; white-space: pre-wrap; overflow-wrap: anywhere }
code { font-family: var(--mono); font-size: .875em }
