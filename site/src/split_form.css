fieldset { min-width: 0; padding: 0; border: 0 }
legend { margin-bottom: .4rem; padding: 0 }
.lines { max-height: 20rem; padding-block: .4rem; overflow-y: auto; border: 1px solid var(--border); border-radius: var(--radius) }
.lines > * {
  display: grid; grid-template-columns: 1.1rem minmax(0, 1fr); align-items: start; gap: .6rem;
  min-height: 1.75rem; padding: .15rem .75rem; border-top: 2px dashed transparent;
  font: 400 .875rem/1.5 var(--mono);
}
.lines span { grid-column: 2; white-space: pre-wrap; overflow-wrap: anywhere }
.lines label { cursor: pointer }
.lines label:hover { background: var(--muted) }
.lines .picked { border-top-color: var(--primary-text) }

.parts { display: grid; grid-template-columns: repeat(auto-fit, minmax(min(18rem, 100%), 1fr)); gap: .75rem }
h3 { margin: 0; font-size: 1rem; overflow-wrap: anywhere }

/* The writer's own split can reach the screen before its reply does. */
form[aria-busy] .outdated { visibility: hidden }
