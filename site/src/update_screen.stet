// Where the writer pastes their revised draft, checks what it would do, and applies it.
import calls { CallError }
import router
import widgets/toasts
import ../../src/pairing { Choice }
import ../../src/preview { Preview }
import ../../src/update
import ./desk { Desk }
import ./layout { TextBox }
import ./pickers { Picker, Picks }
import ./update_rows { Kind, UpdateRows, kind_of }

view UpdateScreen(id: Text) at "/guides/{id}/update" in Desk {
  var typed = ""
  var is_editing = true

  // A draft and its preview. That isn't live, so that nothing in it changes unnoticed.
  var previewed: (Text, Preview)? = none
  var setback: Text? = none  // Why the last Apply saved nothing.
  var picks = Picks()

  fn show(draft: Text, choices: List<Choice>) {
    shown = await Server.preview.of(id, draft, choices)
    @previewed = (draft, shown)
  }

  fn show_typed() {
    // A choice names its section by position, so it only fits the same draft.
    kept = if @previewed is some((draft, shown)) and draft == @typed { shown.choices } else { [] }
    await show(@typed, kept)
    @picks.settle()
    @setback = none
    @is_editing = false
  }

  action send_pick() {
    queue if running

    (draft, shown) = @previewed else panic("the pickers are part of a preview")
    choices = @picks.begin_oldest(shown)
    var failure: CallError? = none
    await show(draft, choices) catch problem { failure = problem }
    @picks.end_oldest()
    if failure is some(problem) { fail problem }
    @setback = none
  }

  fn apply(draft: Text, shown: Preview) {
    await Server.update.apply(id, draft, shown.choices, shown.stamp) catch refusal {
      if refusal.kind is not :invalid { fail refusal }
      @setback = refusal.message
      await show(draft, shown.choices)
      return
    }

    toasts.show("The guide is updated.", kind: :success)
    router.push("/guides/{id}/steps")
  }

  <main class="workbench update">
    <h2>"Update from a draft"</h2>
    if not @is_editing and @previewed is some((draft, shown)) {
      <Totals shown={shown}/>
      <Alerts shown={shown} setback={@setback}/>
      <div class="row buttons">
        <button on.click={router.push("/guides/{id}/steps")}>"Cancel"</button>
        <button disabled={send_pick.running} on.click={@is_editing = true}>"Edit the draft"</button>
        if shown.has_changes and shown.refusal is none {
          <button class="primary" disabled={send_pick.running} on.click={await apply(draft, shown)}>
            "Apply"
          </button>
        }
      </div>
      <UpdateRows shown={shown}>
        view picker(section) {
          <Picker shown={shown} section={section} picks={edit @picks} on.pick={send_pick()}/>
        }
      </UpdateRows>
    } else {
      <form key={id} on.submit={await show_typed()}>
        <TextBox
          label="Markdown"
          name="draft"
          value={edit @typed}
          style.height="24rem"
          placeholder="## Download it\nRun this command…"
          hint="Paste the whole guide, since a step that isn't in it is taken out. Nothing changes until you apply the preview."
          required
          autofocus
        />
        <footer>
          <button type="button" on.click={router.push("/guides/{id}/steps")}>"Cancel"</button>
          <button class="primary">"Preview"</button>
        </footer>
      </form>
    }
  </main>
}

view Totals(shown: Preview) {
  live kinds =
    shown.sections.map(section => kind_of(section.fate)) + shown.taken_out.map(_ => Kind.taken_out)
  live greens_lost = shown.sections.count(section => section.fate is :rewritten(_, :green, _))
    + shown.taken_out.count(step => step.lamp is :green)

  <dl class="stats totals">
    for kind in Kind.all {
      <div><dt>{kind.label}</dt><dd>"{@kinds.count(it => it == kind)}"</dd></div>
    }
    <div><dt>"Green lamps lost"</dt><dd>"{@greens_lost}"</dd></div>
  </dl>
}

view Alerts(shown: Preview, setback: Text?) {
  if setback is some(reason) {
    <p class="alert warning" role="alert">
      "Nothing was saved." if shown.refusal != reason { " {reason}" } " Check this new preview."
    </p>
  }
  if shown.refusal is some(reason) {
    <p class="alert danger" role="alert">"This update can't be applied. {reason}"</p>
  } else if not shown.has_changes {
    <p class="alert" role="status">"There's nothing to change."</p>
  }
  if shown.may_hide_renaming {
    <p class="alert warning" role="status">
      "This adds a step, and takes out one that somebody has seen. If you've renamed a step, pair it with its new section, or its readers will count as fresh."
    </p>
  }
}
