// The form that splits a step, which shows both parts and says what that will cost.
import calls { Seen }
import ../../share/cuts
import ../../src/board { Signal }
import ../../src/split
import ../../src/steps { ListedStep }
import ./instructions { Instructions }
import ./layout { Field }
import ./phrases

// `signal` is none once the step has been taken out.
pub view SplitForm(guide_id: Text, step: ListedStep, signal: Signal?, on.close) {
  // This doesn't follow a rewrite, in which the chosen line could be another one.
  var shown = step
  var line = cuts.earliest(step.words.instructions)
  var title = ""

  fn start_again() {
    @shown = step
    @line = cuts.earliest(step.words.instructions)
    if @line is none { on.close() }
  }

  position = @line else return

  // allow(unchecked-edit): No refresh changes `shown`, so the server refuses it after a rewrite.
  <form
    key={@shown.version}
    on.submit={
      await Server.split.save(guide_id, Seen.of(@shown), position, @title)
      on.close()
    }
  >
    <LinePicker text={@shown.words.instructions} picked={position} on.pick={@line = value}/>
    if cuts.parts(@shown.words.instructions, position) is some(parts) {
      <div class="parts">
        <Part label="First part" title={@shown.words.title} text={parts.first}/>
        <Part label="Second part" title={@title} text={parts.second}/>
      </div>
    }
    <Field label="Title of the second part" name="title" value={edit @title} autocomplete="off"/>
    if step.version != @shown.version {
      <div class="notice outdated" role="status">
        <p>"This step has been rewritten since you pressed Split."</p>
        <button type="button" on.click={start_again()}>
          "Start again from version {step.version}"
        </button>
      </div>
    } else if signal is some(current) {
      <p class="notice">{cost(current)}</p>
    }
    <footer>
      <button type="button" on.click={on.close()}>"Cancel"</button>
      <button class="primary">"Save the split"</button>
    </footer>
  </form>
}

view LinePicker(text: Text, picked: Int, on.pick: Int) {
  <fieldset name="line">
    <legend>"Where does the second part begin?"</legend>
    <div class="lines">
      for position, line in cuts.lines(text) key position {
        if line.is_cut {
          <label class.picked={position == picked}>
            <input
              type="radio"
              name="line"
              value="{position}"
              checked={position == picked}
              autofocus={position == picked}
              on.change={on.pick(position)}
            />
            <span>{line.text}</span>
          </label>
        } else {
          <div class="muted"><span>{line.text}</span></div>
        }
      }
    </div>
  </fieldset>
}

view Part(label: Str, title: Text, text: Text) {
  <section class="panel part" aria-label={label}>
    <p class="eyebrow">{label}</p>
    if title.is_blank() { <h3 class="muted">"No title yet"</h3> } else { <h3>{title}</h3> }
    <Instructions text={text}/>
  </section>
}

fn cost(signal: Signal) -> Text {
  readers = if signal.unseen_by.is_empty() {
    "You'll need a new tester to turn either part green."
  } else {
    "Nobody who has seen this step can turn either part green."
  }

  hold = if signal.is_held { " Both parts will be held." } else { "" }
  "{phrases.lamp_cleared(signal.lamp)}{readers}{hold}"
}
