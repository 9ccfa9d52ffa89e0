// The first screen, which lists the guides that a person tests and those that they write.
import icons { Icon }
import router
import widgets/dialog
import ../../src/guides
import ../../src/home { TestedGuide, WrittenGuide }
import ../../src/sample
import ./lamp { LampLight }
import ./layout { Field, Shell, TextBox }
import ./phrases

view HomeScreen() at "/" in Shell {
  live all_written = await Server.home.written()
  live written = @all_written.filter(guide => not guide.is_closed)
  live closed = @all_written.filter(guide => guide.is_closed)
  live tested = await Server.home.tested()
  var is_starting = false

  <title>"Your guides · Cold Read"</title>
  <main class="flow">
    <header>
      <h1>"Your guides"</h1>
      if not @written.any(guide => guide.is_sample) {
        <button
          on.click={
            id = await Server.sample.load()
            router.push("/guides/{id}")
          }
        >
          "Load a sample guide"
        </button>
      }
      <button class="primary" on.click={@is_starting = true}>
        <Icon name={icons.plus}/>"New guide"
      </button>
    </header>
    if not @tested.is_empty() {
      <section>
        <h2>"You're testing"</h2>
        <ul class="cards tested">
          for guide in @tested { <TestedCard guide={guide}/> }
        </ul>
      </section>
    }
    <section>
      <h2>"You're writing"</h2>
      if @all_written.is_empty() {
        <div class="empty">
          <p>"You haven't started a guide yet."</p>
          <p>
            "To look around, load the sample. To test someone else's guide, ask them for its link."
          </p>
        </div>
      }
      <ul class="cards written">
        for guide in @written { <WrittenCard guide={guide}/> }
      </ul>
      if not @closed.is_empty() {
        <details>
          <summary>"Closed ({@closed.size})"</summary>
          <ul class="cards closed">
            for guide in @closed { <WrittenCard guide={guide}/> }
          </ul>
        </details>
      }
    </section>
  </main>
  if @is_starting { <NewGuideDialog on.close={@is_starting = false}/> }
}

view TestedCard(guide: TestedGuide) {
  <li class="card">
    <h3><a href="/walk/{guide.id}">{guide.title}</a></h3>
    <p class="muted">"By {guide.writer} · {guide.step_count.with_noun("step", "steps")}"</p>
    <span class="badge" class.primary={guide.place.status is :ready | :reading}>
      {phrases.whereabouts(guide.place)}
    </span>
  </li>
}

view WrittenCard(guide: WrittenGuide) {
  live green = guide.lamps.count(it => it is :green)

  <li class="card">
    <h3><a href="/guides/{guide.id}">{guide.title}</a></h3>
    if guide.lamps.is_empty() {
      <p class="muted">"No steps yet"</p>
    } else {
      <div class="strip" aria-hidden="true">
        for i, shown in guide.lamps key i { <LampLight lamp={shown}/> }
      </div>
      <p class="muted">
        "{@green} of {guide.lamps.size} green · {guide.tester_count.with_noun("tester", "testers")}"
      </p>
    }
    <div class="row">
      if guide.waiting_count > 0 and not guide.is_closed {
        <span class="badge danger">"{guide.waiting_count} waiting for you"</span>
      }
      if guide.is_sample { <span class="badge">"Sample"</span> }
    </div>
  </li>
}

view NewGuideDialog(on.close) {
  <dialog.Dialog aria-label="Start a guide" on.close={on.close()}>
    <h2>"Start a guide"</h2>
    <form
      on.submit={
        id = await Server.guides.create(form)
        router.push("/guides/{id}/steps")
      }
    >
      <Field label="Title" name="title" required autofocus autocomplete="off"/>
      <TextBox
        label="Briefing"
        name="briefing"
        rows="3"
        hint="Testers read this before they begin. Say what they need, but give no step away."
      />
      <footer>
        <button type="button" on.click={on.close()}>"Cancel"</button>
        <button class="primary">"Start the guide"</button>
      </footer>
    </form>
  </dialog.Dialog>
}
