// The frame around a writer's screens for one guide.
import icons { Icon }
import router
import ../../src/guides
import ./layout { Shell }

pub view Desk(id: Text, children: view()) at "/guides/{id}" in Shell {
  live details = await Server.guides.details(id)
  live section = router.segments().get(2) else ""

  <title>"{@details.title} · Cold Read"</title>
  <header class="desk-bar">
    <h1>{@details.title}</h1>
    <nav aria-label="This guide">
      <a href="/guides/{id}" aria-current={if @section == "" { "page" }}>
        <Icon name={icons.radio_tower}/>
        "Control room"
      </a>
      <a href="/guides/{id}/summary" aria-current={if @section == "summary" { "page" }}>
        <Icon name={icons.clipboard_check}/>
        "Summary"
      </a>
      <a href="/guides/{id}/steps" aria-current={if @section == "steps" { "page" }}>
        <Icon name={icons.list_ordered}/>
        "Steps"
      </a>
      <a href="/guides/{id}/testers" aria-current={if @section == "testers" { "page" }}>
        <Icon name={icons.users}/>
        "Testers"
      </a>
    </nav>
  </header>
  children()
}
