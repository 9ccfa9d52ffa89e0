// The form for a step's next wording, which says what the rewrite will cost.
import editing { Draft }
import locale
import ../../src/board { Signal }
import ../../src/steps { Words }
import ./layout { Field, TextBox }
import ./phrases

pub view RewriteForm(guide_id: Text, signal: Signal, words: Words, on.close) {
  var draft = Draft.of(words)

  <form
    edits={edit @draft}
    key={signal.id}
    on.submit={
      await Server.steps.rewrite(guide_id, signal.id, form)
      on.close()
    }
  >
    <Field label="Step title" value={edit @draft.title} required autocomplete="off"/>
    <TextBox
      label="Instructions"
      hint={phrases.code_hint}
      value={edit @draft.instructions}
      required
      autofocus
    />
    <p class="notice">{cost(signal)}</p>
    <footer>
      <button type="button" on.click={on.close()}>"Cancel"</button>
      <button class="primary">"Save the rewrite"</button>
    </footer>
  </form>
}

fn cost(signal: Signal) -> Text {
  cleared = phrases.lamp_cleared(signal.lamp)
  if signal.unseen_by.is_empty() {
    "{cleared}You'll need a new tester to turn it green."
  } else {
    "{cleared}{locale.list(signal.unseen_by)} could still turn it green."
  }
}
