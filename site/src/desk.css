.desk-bar {
  display: flex; flex-wrap: wrap; align-items: center; justify-content: space-between; gap: 0 2rem;
  padding-inline: 1.25rem; border-bottom: 1px solid var(--border);
}
.row { gap: 0 .75rem }
h1 { margin: 0; padding-block: .7rem; font-size: 1.2rem; overflow-wrap: anywhere }
nav { display: flex; align-self: stretch; gap: 1.5rem; overflow-x: auto }
nav a {
  display: flex; align-items: center; gap: .4rem; padding-block: .7rem;
  border-bottom: 2px solid transparent; color: var(--muted-foreground);
  font-weight: 500; text-decoration: none; white-space: nowrap;
}
nav a:hover, nav a[aria-current] { color: var(--foreground) }
nav a[aria-current] { border-color: var(--primary-text) }

@media (max-width: 40rem) {
  nav { gap: 1.1rem }
  nav :global(svg) { display: none }
}
