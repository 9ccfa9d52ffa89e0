// The whole guide's log, which runs alongside the line.
import widgets/relative_time { RelativeTime }
import ../../src/journal { Latest, Line }
import ./phrases

pub const lines_at_once = 40

pub view LiveLog(guide_id: Text, latest: Latest, edit only_trouble: Bool, edit count: Int) {
  <aside aria-label="The log">
    <div class="heading">
      <h2 class="eyebrow">"Log"</h2>
      <div class="segmented" role="group" aria-label="Which entries">
        <button class="small" aria-pressed={not @only_trouble} on.click={@only_trouble = false}>
          "All"
        </button>
        <button class="small" aria-pressed={@only_trouble} on.click={@only_trouble = true}>
          "Trouble"
        </button>
      </div>
    </div>
    if latest.lines.is_empty() {
      <p class="empty">
        if @only_trouble {
          "Nobody has had any trouble."
        } else {
          "Entries appear here as they're logged."
        }
      </p>
    }
    <ol class="log">
      for line in latest.lines {
        <LogLine line={line}>
          <a href="/guides/{guide_id}/steps/{line.step_id}">{phrases.step_name(line)}</a>
          if not line.is_current {
            <span class="badge">"v{line.version}, since rewritten"</span>
          }
        </LogLine>
      }
    </ol>
    if latest.has_more {
      <button class="ghost" on.click={@count += lines_at_once}>"Show older entries"</button>
    }
  </aside>
}

// `children` says which step it's about, where that isn't plain.
pub view LogLine(line: Line, children: view()) {
  <li data-outcome={line.outcome.name}>
    <header>
      <b>{line.tester}</b>
      <span class="outcome">{phrases.outcome(line.outcome)}</span>
      if not line.is_first_sight { <span class="badge">"not first sight"</span> }
      <RelativeTime at={line.at} is_past={true}/>
    </header>
    <p class="about">children()</p>
    if not line.note.is_blank() { <blockquote>{line.note}</blockquote> }
  </li>
}
