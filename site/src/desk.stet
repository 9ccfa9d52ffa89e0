// The frame around a writer's screens for one guide.
import icons { Icon }
import router
import ../../src/guides
import ./layout { Shell }

pub view Desk(id: Text, children: view()) at "/guides/{id}" in Shell {
  live heading = await Server.guides.heading(id)
  live section = router.segments().get(2) else ""

  <title>"{@heading.title} · Cold Read"</title>
  <header class="desk-bar">
    <div class="row">
      <h1>{@heading.title}</h1>
      if @heading.is_sample { <span class="badge">"Sample, with made-up testers"</span> }
      if @heading.is_closed { <span class="badge warning">"Testing is closed"</span> }
    </div>
    <nav aria-label="This guide">
      <a href="/guides/{id}" aria-current={if @section == "" { "page" }}>
        <Icon name={icons.radio_tower}/>
        "Control room"
      </a>
      <a href="/guides/{id}/summary" aria-current={if @section == "summary" { "page" }}>
        <Icon name={icons.clipboard_check}/>
        "Summary"
      </a>
      <a href="/guides/{id}/steps" aria-current={if @section is "steps" | "update" { "page" }}>
        <Icon name={icons.list_ordered}/>
        "Steps"
      </a>
      <a href="/guides/{id}/testers" aria-current={if @section == "testers" { "page" }}>
        <Icon name={icons.users}/>
        "Testers"
      </a>
    </nav>
  </header>
  children()
}
