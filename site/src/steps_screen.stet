// Where the writer drafts a guide, and puts its steps in order.
import calls
import editing { Draft }
import icons { Icon }
import extra/sortable { Sortable }
import widgets/dialog
import widgets/toasts
import ../../src/guides { Details }
import ../../src/steps { ListedStep }
import ./desk { Desk }
import ./layout { Field, TextBox }
import ./markdown_tools { MarkdownTools }
import ./phrases

view StepsScreen(id: Text) at "/guides/{id}/steps" in Desk {
  live details = await Server.guides.details(id)
  live listed = await Server.steps.list(id)

  <main class="workbench">
    <section class="stack">
      <div class="row toolbar">
        <h2>"Steps"</h2>
        <MarkdownTools guide_id={id} details={@details} listed={@listed}/>
      </div>
      if @listed.is_empty() {
        <p class="empty">"There are no steps yet. Add them one by one, or paste a draft."</p>
      } else {
        <Sortable
          class="step-list"
          items={@listed}
          id={step => step.id}
          name={step => step.words.title}
          label="Steps"
          by_handle_only={true}
          on.move={await Server.steps.move(id, value.id, value.before)}
        >
          view row(step) { <StepRow guide_id={id} step={step}/> }
        </Sortable>
      }
    </section>
    <aside class="stack">
      <NewStepForm guide_id={id}/>
      <DetailsForm guide_id={id} details={@details}/>
    </aside>
  </main>
}

view StepRow(guide_id: Text, step: ListedStep) {
  live decision = calls.deciding_on(step)

  <div class="step-row">
    <div>
      <h3><a href="/guides/{guide_id}/steps/{step.id}">{step.words.title}</a></h3>
      <p class="muted">{step.words.instructions.replace("`", "")}</p>
    </div>
    <span class="badge">"v{step.version}"</span>
    <button
      class="ghost icon"
      aria-label="Take out {step.words.title}"
      on.click={
        if await dialog.confirm(
          "Take out “{step.words.title}”?",
          detail: "Testers will skip it, and its entries stay in the log. This can't be undone. To change its words, rewrite it instead. If you add it again under a title that it has had, those who have seen it won't count as fresh readers. Under a new title, they will.",
          accept: "Take it out",
          is_destructive: true,
        ) {
          await Server.steps.take_out(guide_id, @decision.seen)
        }
      }
    >
      <Icon name={icons.trash_2}/>
    </button>
  </div>
}

view NewStepForm(guide_id: Text) {
  <form
    class="card"
    key={guide_id}
    on.submit={
      await Server.steps.add(guide_id, form)
      form.reset()
    }
  >
    <h2>"Add a step"</h2>
    <Field label="Step title" name="title" required autocomplete="off"/>
    <TextBox label="Instructions" hint={phrases.code_hint} name="instructions" required/>
    <footer><button class="primary">"Add step"</button></footer>
  </form>
}

view DetailsForm(guide_id: Text, details: Details) {
  var draft = Draft.of(details)

  <form
    class="card"
    edits={edit @draft}
    key={guide_id}
    on.submit={
      await Server.guides.update(guide_id, form)
      toasts.show("The title and briefing are saved.", kind: :success)
    }
  >
    <h2>"What testers see first"</h2>
    <Field label="Title" value={edit @draft.title} required autocomplete="off"/>
    <TextBox label="Briefing" value={edit @draft.briefing}/>
    <footer><button>"Save"</button></footer>
  </form>
}
