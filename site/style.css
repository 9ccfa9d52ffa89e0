@import "stet/look";

/* Red, amber and green belong to the lamps, so everything else is a cool blue. */
@palette { color: #2f6fdb; gray: cool }

:root {
  --radius: 8px;
  --mono: ui-monospace, "SF Mono", Menlo, Consolas, "DejaVu Sans Mono", monospace;
  --signal-green: #2fd67b;
  --signal-amber: #ffb224;
  --signal-blue: #6cb8ff;
  --signal-red: #ff5a52;
}

@media screen {
  :root:has(.lights-out) {
    color-scheme: dark;
    --background: #080d17;
    --card: #0e1626;
    --popover: #141e32;
    --muted: #182338;
    --secondary: #1d2a43;
    --accent: #1d2a43;
    --border: #212e46;
  }
}

form { max-width: none }
form > footer { padding-top: 0; border: 0 }
textarea { min-height: 5.5rem }
.flow > section { border-color: var(--border); border-top-width: 1px }

.top-bar {
  display: flex; align-items: center; gap: .75rem;
  height: 3.25rem; padding-inline: 1.25rem; border-bottom: 1px solid var(--border);
}
.top-bar a { display: flex; align-items: center; gap: .55rem; color: inherit; text-decoration: none }
.top-bar .account { margin-inline-start: auto; min-width: 0; font-size: .9rem; white-space: nowrap; overflow: hidden }
.wordmark { font-weight: 700; letter-spacing: -.01em; white-space: nowrap }
.logo { display: flex; gap: 3px; padding: 5px 6px; border-radius: 1rem; background: #0b1220; outline: 1px solid #2b3850 }
.logo i { width: 8px; height: 8px; border-radius: 50%; background: var(--signal-red) }
.logo i:nth-child(2) { background: var(--signal-amber) }
.logo i:nth-child(3) { background: var(--signal-green) }

.sign-in { width: 100%; max-width: 24rem; margin-inline: auto }
.signed-out { visibility: hidden }
.sign-in-again { width: 26rem; border: 0; background: none; box-shadow: none }
.sign-in-again[open] { display: grid; gap: 1rem }
.sign-in-again > .row { order: -1 }
.sign-in-again::backdrop { background: var(--background) }
fieldset[name=code] { display: contents }

/* A main column with a narrower one beside it, for the writer's screens. */
.workbench {
  display: grid; grid-template-columns: minmax(0, 1fr) 26rem; align-items: start; gap: 2rem;
  max-width: 80rem; margin-inline: auto; padding: 1.5rem 1.25rem 3rem;
}
.workbench h2 { margin: 0; font-size: 1.05rem }
.workbench dialog h2 { margin-bottom: 1rem }

@media (max-width: 60rem) {
  .workbench { grid-template-columns: minmax(0, 1fr) }
}

/* A part of one of the writer's screens. */
.panel {
  display: grid; grid-template-columns: minmax(0, 1fr); align-content: start; gap: .75rem; padding: 1rem;
  border: 1px solid var(--border); border-radius: var(--radius); background: var(--card);
}

[data-lamp=green] { --light: var(--signal-green) }
[data-lamp=blue] { --light: var(--signal-blue) }
[data-lamp=amber] { --light: var(--signal-amber) }
[data-lamp=red] { --light: var(--signal-red) }
[data-lamp=dark] { --light: #4a5a76 }

[data-outcome=worked] { --tone: var(--signal-green) }
[data-outcome=guessed] { --tone: var(--signal-amber) }
[data-outcome=helped] { --tone: #ff8a3d }
[data-outcome=stopped] { --tone: var(--signal-red) }

.eyebrow { margin: 0; color: var(--muted-foreground); font: 600 .75rem/1.6 var(--mono); letter-spacing: .08em; text-transform: uppercase }

.notice {
  display: flex; flex-wrap: wrap; align-items: center; justify-content: space-between; gap: .75rem;
  padding: .75rem 1rem; border-radius: var(--radius); background: color-mix(in oklab, var(--primary) 14%, transparent);
}
.notice p { margin: 0 }

/* A list of entries, whether a tester's own or the whole guide's. */
.log { display: grid; grid-template-columns: minmax(0, 1fr); align-content: start; margin: 0; padding: 0; list-style: none }
.log > li { position: relative; display: grid; grid-template-columns: minmax(0, 1fr); gap: .25rem; margin: 0; padding: .7rem 0 .7rem 1.25rem; overflow-wrap: anywhere }
.log > li + li { border-top: 1px solid var(--border) }
.log > li::before {
  content: ""; position: absolute; inset: 1.1rem auto auto 0; width: .55rem; height: .55rem;
  border-radius: 50%; background: var(--tone);
}
.log header { display: flex; flex-wrap: wrap; align-items: baseline; gap: 0 .5rem }
.log b { font-weight: 600 }
.log .outcome { color: light-dark(color-mix(in oklab, var(--tone) 62%, black), var(--tone)) }
.log time { margin-inline-start: auto; color: var(--muted-foreground); font-size: .8rem }
.log blockquote { margin: 0; padding: 0; border: 0; color: inherit; white-space: pre-wrap }
.log details { padding: 0; border: 0 }
.log summary { justify-content: start; padding: 0; color: var(--muted-foreground); font-size: .85rem; font-weight: 400 }
.log button { justify-self: start }
