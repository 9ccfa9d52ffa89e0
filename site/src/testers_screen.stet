// Where the writer invites testers, and sees who has joined.
import avatar { Avatar }
import browser
import icons { Icon }
import widgets/dialog
import ../../src/guides
import ../../src/testers { ListedTester }
import ./copying
import ./desk { Desk }
import ./phrases

view TestersScreen(id: Text) at "/guides/{id}/testers" in Desk {
  live roster = await Server.testers.roster(id)
  live heading = await Server.guides.heading(id)

  <main class="workbench">
    <section class="stack">
      <h2>"Testers"</h2>
      if @roster.testers.is_empty() {
        <p class="empty">"Nobody has joined yet. Send the link to a few colleagues."</p>
      }
      <ul class="list roster">
        for tester in @roster.testers { <TesterRow guide_id={id} tester={tester}/> }
      </ul>
    </section>
    <aside class="stack">
      if not @heading.is_closed { <InvitationCard guide_id={id} code={@roster.code}/> }
      <ClosingCard guide_id={id} is_closed={@heading.is_closed}/>
    </aside>
  </main>
}

view TesterRow(guide_id: Text, tester: ListedTester) {
  <li>
    <Avatar name={tester.name} aria-hidden="true"/>
    <div>
      <b>{tester.name}</b>
      <small>
        if tester.is_removed { "Removed" } else { {phrases.whereabouts(tester.place)} }
      </small>
    </div>
    verb = if tester.is_removed { "Bring back" } else { "Remove" }
    <button
      class="ghost small"
      aria-label="{verb} {tester.name}"
      on.click={await Server.testers.set_removed(guide_id, tester.id, not tester.is_removed)}
    >
      {verb}
    </button>
  </li>
}

view InvitationCard(guide_id: Text, code: Text) {
  var origin = ""
  live link = "{@origin}/join/{code}"

  task find_origin { @origin = browser.window.location.origin }

  <div class="card stack">
    <h2>"Invite testers"</h2>
    <p class="muted">
      "Anyone who has this link can join. Keep someone in reserve, since each person can read a step cold only once."
    </p>
    <input aria-label="Invitation link" readonly value={@link}/>
    <div class="row">
      <button class="primary" on.click={await copying.copy_text(@link, "The link")}>
        <Icon name={icons.link}/>
        "Copy link"
      </button>
      <button
        class="ghost"
        on.click={
          if await dialog.confirm(
            "Replace the link?",
            detail: "The old one will stop working. Those who have joined will stay.",
            accept: "Replace it",
          ) {
            await Server.testers.replace_link(guide_id)
          }
        }
      >
        "Replace link"
      </button>
    </div>
  </div>
}

view ClosingCard(guide_id: Text, is_closed: Bool) {
  <div class="card stack">
    <h2>
      if is_closed { "Not finished after all?" } else { "Finished testing?" }
    </h2>
    <p class="muted">
      "While testing is closed, nobody can join, open a step or log one. You keep the whole log."
    </p>
    <div>
      <button on.click={await Server.guides.set_closed(guide_id, not is_closed)}>
        if is_closed { "Reopen testing" } else { "Close testing" }
      </button>
    </div>
  </div>
}
