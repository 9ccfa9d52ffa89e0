.version { padding: 1.25rem }
.version > header { display: flex; flex-wrap: wrap; align-items: center; justify-content: space-between; gap: .5rem .75rem }
.version > h2 { font-size: 1.2rem; overflow-wrap: anywhere }
.earlier { border-style: dashed; background: none }
.version > details { padding: 0; border: 0 }
.version summary { justify-content: start; padding-block: .25rem; color: var(--primary-text) }
.entries { margin: 0; border-top: 1px solid var(--border) }
p.entries { padding-top: .75rem }

.standing { padding: 1.25rem }
.standing header { display: flex; align-items: center; gap: 1.1rem; padding: .3rem }
.standing h3 { margin: .5rem 0 0; color: var(--muted-foreground); font-size: .85rem; font-weight: 400 }
.holding { display: grid; gap: .35rem; margin-top: .5rem; padding-top: 1rem; border-top: 1px solid var(--border) }
