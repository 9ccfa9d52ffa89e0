// A tester's own entries, each with the words that they read.
import widgets/relative_time { RelativeTime }
import ../../src/journal { OwnLine }
import ../../src/walk
import ./instructions { Instructions }
import ./phrases

pub view OwnLog(guide_id: Text, own: List<OwnLine>, may_reread: Bool) {
  if not own.is_empty() {
    <section>
      <h2>"Your log"</h2>
      <ol class="log">
        for it in own key it.line.id {
          <OwnEntry guide_id={guide_id} own={it} may_reread={may_reread}/>
        }
      </ol>
    </section>
  }
}

view OwnEntry(guide_id: Text, own: OwnLine, may_reread: Bool) {
  live line = own.line

  <li data-outcome={@line.outcome.name}>
    <header>
      <b>{phrases.step_name(@line)}</b>
      <span class="outcome">{phrases.outcome(@line.outcome)}</span>
      <RelativeTime at={@line.at} is_past={true}/>
    </header>
    if not @line.note.is_blank() { <blockquote>{@line.note}</blockquote> }
    <details>
      <summary>"The words that you read"</summary>
      <Instructions text={own.instructions}/>
    </details>
    if own.offers_rewrite and may_reread {
      <button
        class="small"
        aria-label="Try the rewrite of {@line.title}"
        on.click={await Server.walk.open(guide_id, @line.step_id)}
      >
        "Try the rewrite"
      </button>
    }
  </li>
}
