div { display: flex; flex-wrap: wrap; gap: .35rem }
.person { display: inline-flex; align-items: center; gap: .35rem; max-width: 100%; padding: 2px .6rem 2px 2px; border-radius: 1rem; background: var(--muted); font-size: .85rem }
.person :global(.avatar) { width: 1.4rem; height: 1.4rem; font-size: .58rem }
.name { overflow: hidden; text-overflow: ellipsis; white-space: nowrap }
