.lamp {
  --size: 1.15rem;
  display: inline-grid; flex: none; place-items: center; width: var(--size); height: var(--size);
  border-radius: 50%; vertical-align: middle; color: #07101c;
  background: radial-gradient(circle at 38% 30%, color-mix(in oklab, var(--light) 60%, white), var(--light) 58%);
  transition: box-shadow .6s;
}
.lamp > :global(svg) { width: 62%; height: 62%; stroke-width: 3 }
.large { --size: 2.5rem; box-shadow: 0 0 0 4px #04080f, 0 0 0 5px #34435e, 0 0 26px 6px color-mix(in oklab, var(--light) 50%, transparent) }
.large > :global(svg) { width: 48%; height: 48% }
.lamp[data-lamp=dark] { background: radial-gradient(circle at 38% 30%, #36435a, #182233 60%); outline: 1px solid #4a5a76; outline-offset: -1px }
.large[data-lamp=dark] { outline: none; box-shadow: 0 0 0 4px #04080f, 0 0 0 5px #34435e }

.legend { display: flex; flex-wrap: wrap; gap: .4rem 1rem; margin: 0; padding: 0; list-style: none; color: var(--muted-foreground); font-size: .8rem }
.legend li { display: flex; align-items: center; gap: .45rem; margin: 0 }
.legend .lamp { --size: .95rem }
