/* A long guide wraps onto more lines, so that every lamp stays in view. */
.line { display: grid; grid-template-columns: repeat(auto-fit, minmax(5.1rem, 1fr)); margin: 0; padding: 0; list-style: none }
.station { display: grid; grid-row: span 3; grid-template: subgrid / minmax(0, 1fr); margin: 0; padding-bottom: 1rem; text-align: center }

.platform { display: flex; flex-direction: column; align-items: center; justify-content: end; gap: .25rem; min-height: 1.75rem; padding-bottom: .6rem }
.rider {
  position: relative; z-index: 1; display: flex; align-items: center; gap: .3rem; max-width: 100%; padding: 2px .5rem 2px 2px;
  border: 1px solid #8ea2c4; border-radius: 1rem; background: #1a2740; font-size: .78rem; font-weight: 600;
}
.rider :global(.avatar) { width: 1.3rem; height: 1.3rem; font-size: .55rem }
.name { overflow: hidden; text-overflow: ellipsis; white-space: nowrap }
.rider[data-status=ready], .rider[data-status=held] { border-style: dashed; border-color: #5b6d8c; background: none; color: var(--muted-foreground) }
.rider[data-status=stopped] { border-color: var(--signal-red); background: #4a1a1c }

.track { position: relative; display: grid; place-items: center; height: 3.25rem }
.track::before {
  content: ""; position: absolute; inset: calc(50% - 5px) 0; border-block: 2px solid #3a4a66;
  background: repeating-linear-gradient(90deg, transparent 0 6px, #26334a 6px 8px);
}
.station[data-lamp=green] .track::before { border-color: #23915a }
.station:first-child .track::before { inset-inline-start: 50% }
.end-of-line .track::before { inset-inline-end: 50% }
.track > :global(*) { position: relative }
.track > .hold {
  position: absolute; inset: .35rem auto .35rem calc(50% - 2.35rem); width: .45rem; border-radius: 2px;
  background: repeating-linear-gradient(45deg, var(--signal-red) 0 5px, white 5px 10px);
}
.buffer { display: grid; place-items: center; width: 2rem; height: 2rem; border: 1px solid #3a4a66; border-radius: 6px; background: var(--card); color: var(--muted-foreground) }

.plate { display: flex; flex-direction: column; align-items: center; gap: .15rem; padding-inline: .3rem }
.station .eyebrow { margin-top: .45rem; color: var(--foreground) }
.version { color: var(--muted-foreground); font-weight: 400; text-transform: none }
.plate a { max-width: 100%; color: inherit; font-size: .8rem; line-height: 1.3; text-decoration: none; overflow-wrap: anywhere }
.plate a span { display: -webkit-box; overflow: hidden; -webkit-box-orient: vertical; -webkit-line-clamp: 3 }
.held { margin: .2rem 0 0; color: var(--signal-red); font: .72rem var(--mono) }
.fresh { margin: auto 0 0; padding-top: .35rem; color: var(--signal-blue); font: .72rem var(--mono) }
.held + .fresh { padding-top: 0 }
.none-left { color: var(--signal-red) }

/* The link covers its whole station. */
.station { position: relative; border-radius: var(--radius) }
.plate a::after { content: ""; position: absolute; inset: 0 }
.station:has(a:hover) { background: #ffffff0a }

@media (prefers-reduced-motion: no-preference) {
  .rider { animation: arrive .7s ease-out }
  .rider[data-status=stopped]::after {
    content: ""; position: absolute; inset: -1px; border: 2px solid var(--signal-red); border-radius: inherit;
    animation: alarm 1.6s infinite;
  }
}
@keyframes arrive { from { translate: -5rem 0; opacity: 0 } }
@keyframes alarm { to { transform: scale(1.15, 1.5); opacity: 0 } }
