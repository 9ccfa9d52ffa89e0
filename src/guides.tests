import test_tabs { css, open_tab }
import server/scenarios
import ./account { join_by_form, joined }
import ./main { play }
import ./scenes { drafted }
import ./home

with scenarios, test_tabs

test "a newcomer starts guides, which are listed for them alone, newest first" {
  play(() => {
    tab = open_tab("/")
    expect tab.texts(css(".top-bar")) == ["Cold Read"]
    join_by_form(tab, "wren")
    expect tab.is_visible("You haven't started a guide yet.")
    for title in ["Install Kestrel", "Set up the VPN"] {
      tab.click("New guide")
      tab.type("Title", title)
      tab.click("Start the guide")
      tab.visit("/")
    }

    expect tab.texts(css(".written h3")) == ["Set up the VPN", "Install Kestrel"]
    expect joined("bo").send(Server.home.written()).is_empty()
  })
}

test "a writer changes the title and the briefing" {
  play(() => {
    guide = drafted()
    tab = guide.wren.open_tab("/guides/{guide.id}/steps")
    tab.type("Title", "Install Kestrel 2")
    tab.type("Briefing", "Any laptop will do.")
    tab.click("Save")
    expect tab.texts(css("h1")) == ["Install Kestrel 2"]
    expect guide.wren.send(Server.guides.details(guide.id)).briefing == "Any laptop will do."
  })
}

test "closing stops all testing, and reopening carries on from there" {
  play(() => {
    guide = drafted()
    (ann, bo) = (guide.tester("ann"), guide.tester("bo"))
    ann.open()
    desk = guide.wren.open_tab("/guides/{guide.id}/testers")
    desk.click("Close testing")

    closed = "The writer has closed this guide's testing."
    expect ann.log(:worked) fails e and e.message == closed
    expect bo.open() fails e and e.message == closed
    expect guide.tester("cy") fails e and e.message == closed
    expect ann.client.open_tab("/walk/{guide.id}").is_visible("Testing is closed")
    expect ann.client.send(Server.home.tested()).is_empty()
    desk.visit("/")
    expect desk.is_visible("Closed (1)") and desk.count(css(".written li")) == 0

    desk.visit("/guides/{guide.id}/testers")
    desk.click("Reopen testing")
    ann.log(:worked)
    expect guide.signal(1).passed_by == ["ann"]
  })
}
