.update-rows { display: grid; grid-template-columns: minmax(0, 1fr); gap: .6rem; margin: 0; padding: 0; list-style: none }
li { margin: 0; overflow-wrap: anywhere }
header { display: flex; flex-wrap: wrap; align-items: center; gap: .4rem .75rem }
header .badge { justify-content: center; width: 5.75rem }
h3 { flex: 1 1 10rem; margin: 0; font-size: 1rem }
.numbers { font-size: .85rem; white-space: nowrap }
select { width: 15rem; max-width: 100%; text-overflow: ellipsis }
details { padding: 0; border: 0 }
summary { justify-content: start; padding: 0; color: var(--muted-foreground); font-size: .85rem; font-weight: 400 }
footer { display: flex; flex-wrap: wrap; gap: .4rem 1rem; font-size: .9rem }
p { margin: 0 }
.lost { display: flex; align-items: center; gap: .5rem }

@media (max-width: 40rem) {
  select { width: 100% }
}
