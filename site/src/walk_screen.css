h1, h2 { overflow-wrap: anywhere }
.trail { display: flex; gap: 3px; padding: 0; list-style: none }
.trail li { flex: 1; height: .45rem; margin: 0; border-radius: 1rem; background: var(--tone, var(--border)) }
.trail .here:not([data-outcome]) { background: var(--primary) }

.step { padding: 1.5rem; font-size: 1.05rem }
.step h2 { font-size: 1.35rem; outline: none }

.between { display: grid; justify-items: center; gap: .6rem; padding: 2.5rem 1.5rem; text-align: center }
.between > :global(svg) { width: 2rem; height: 2rem; color: var(--primary-text) }
.between h2 { margin: 0; font-size: 1.25rem }
.between p { max-width: 28rem; margin: 0; color: var(--muted-foreground) }
.between button { margin-top: .6rem }
