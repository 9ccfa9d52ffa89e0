// Brings a draft in from Markdown, and takes the tested guide out again.
import icons { Icon }
import widgets/dialog
import ../../share/markup
import ../../src/guides { Details }
import ../../src/steps { ListedStep }
import ./copying
import ./layout { TextBox }

pub view MarkdownTools(guide_id: Text, details: Details, listed: List<ListedStep>) {
  var is_pasting = false

  <button class="ghost" on.click={@is_pasting = true}>
    <Icon name={icons.clipboard_paste}/>"Paste a draft"
  </button>
  <a class="button ghost" href="/guides/{guide_id}/update">
    <Icon name={icons.file_diff}/>"Update from a draft"
  </a>
  if not listed.is_empty() {
    <button
      class="ghost"
      on.click={await copying.copy_text(markdown(details, listed), "The guide")}
    >
      <Icon name={icons.copy_icon}/>
      "Copy as Markdown"
    </button>
  }
  if @is_pasting {
    <PasteDialog guide_id={guide_id} on.close={@is_pasting = false}/>
  }
}

// The briefing is only for testers, so it's left out.
fn markdown(details: Details, listed: [ListedStep]) -> Text {
  markup.document(details.title, listed.map(it => (it.words.title, it.words.instructions)))
}

view PasteDialog(guide_id: Text, on.close) {
  <dialog.Dialog aria-label="Paste a draft" style.width="44rem" on.close={on.close()}>
    <h2>"Paste a draft"</h2>
    <form
      on.submit={
        await Server.steps.add_draft(guide_id, form)
        await on.close()
      }
    >
      <TextBox
        label="Markdown"
        name="draft"
        style.height="16rem"
        placeholder="## Download it\nRun this command…"
        hint="Each heading becomes a step at the end of the guide, and needs text under it, unless a deeper heading comes next."
        required
        autofocus
      />
      <footer>
        <button type="button" on.click={on.close()}>"Cancel"</button>
        <button class="primary">"Add these steps"</button>
      </footer>
    </form>
  </dialog.Dialog>
}
