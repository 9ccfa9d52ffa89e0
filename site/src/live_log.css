aside { padding: 0 1.25rem 1.25rem; background: var(--card) }
.heading {
  position: sticky; z-index: 1; top: 0; display: flex; align-items: center; justify-content: space-between;
  padding-block: .75rem; border-bottom: 1px solid var(--border); background: var(--card);
}
.empty { margin-top: 1rem }
.about { display: flex; flex-wrap: wrap; align-items: baseline; gap: .15rem .5rem; margin: 0; font-size: .85rem }
.about:empty { display: none }
.about a { color: var(--muted-foreground); text-decoration: none }
.about a:hover { color: var(--foreground); text-decoration: underline }

/* Beside the line, the log fills the window's height and scrolls by itself. */
@media screen and (min-width: 60.01rem) {
  aside { position: sticky; top: 0; height: calc(100dvh - 6.1rem); overflow-y: auto; border-inline-start: 1px solid var(--border) }
}
