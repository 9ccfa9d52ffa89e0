/* At 40% each, three can't fit in a row and leave one over. */
.outcomes { display: grid; grid-template-columns: repeat(auto-fit, minmax(max(15rem, 40%), 1fr)); gap: .6rem; padding: 0; border: 0 }
legend { margin-bottom: .6rem; padding: 0; font-size: 1.05rem; font-weight: 600 }
.outcomes label {
  display: flex; align-items: center; gap: .75rem; padding: .75rem .9rem; cursor: pointer;
  border: 1px solid var(--border); border-radius: var(--radius); box-shadow: inset 4px 0 var(--tone);
}
.outcomes label:hover { border-color: var(--tone) }
.outcomes label:has(:checked) { border-color: var(--tone); background: color-mix(in oklab, var(--tone) 14%, transparent) }
.outcomes span { display: grid }
.outcomes b { font-weight: 600 }
