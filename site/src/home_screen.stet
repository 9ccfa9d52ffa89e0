// The first screen, which lists a person's guides.
import icons { Icon }
import router
import widgets/dialog
import ../../src/guides
import ./layout { Field, Shell, TextBox }

view HomeScreen() at "/" in Shell {
  live written = await Server.guides.written()
  var is_starting = false

  <title>"Your guides · Cold Read"</title>
  <main class="flow">
    <header>
      <h1>"Your guides"</h1>
      <button class="primary" on.click={@is_starting = true}>
        <Icon name={icons.plus}/>
        "New guide"
      </button>
    </header>
    if @written.is_empty() { <p class="empty">"You haven't started a guide yet."</p> }
    <ul class="written">
      for guide in @written {
        <li><h3><a href="/guides/{guide.id}/steps">{guide.title}</a></h3></li>
      }
    </ul>
  </main>
  if @is_starting { <NewGuideDialog on.close={@is_starting = false}/> }
}

view NewGuideDialog(on.close) {
  <dialog.Dialog aria-label="Start a guide" on.close={on.close()}>
    <h2>"Start a guide"</h2>
    <form
      on.submit={
        id = await Server.guides.create(form)
        router.push("/guides/{id}/steps")
      }
    >
      <Field label="Title" name="title" required autofocus autocomplete="off"/>
      <TextBox
        label="Briefing"
        name="briefing"
        rows="3"
        hint="Testers read this before they begin. Say what they need, but give no step away."
      />
      <footer>
        <button type="button" on.click={on.close()}>"Cancel"</button>
        <button class="primary">"Start the guide"</button>
      </footer>
    </form>
  </dialog.Dialog>
}
