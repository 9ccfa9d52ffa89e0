import test_tabs { css }
import server/scenarios
import ./account { joined }
import ./main { play }
import ./scenes { drafted }
import ./testers

with scenarios, test_tabs

test "a newcomer loads the sample, and its card sums it up" {
  play(() => {
    tab = joined("wren").open_tab("/")
    tab.click("Load a sample guide")
    expect tab.texts(css("h1")) == ["Install the Kestrel agent on Linux"]
    tab.visit("/")
    expect tab.texts(css(".written .muted")) == ["5 of 9 green · 5 testers"]
    expect tab.is_visible("1 waiting for you") and tab.count(css(".written .lamp")) == 9
    expect tab.attribute(css(".written .lamp:nth-child(7)"), "data-lamp") == "red"
  })
}

test "a tester finds their way back to a guide, until they're removed from it" {
  play(() => {
    guide = drafted()
    ann = guide.tester("ann")
    ann.pass(1)
    tab = ann.client.open_tab("/")
    expect tab.texts(css(".tested .muted")) == ["By wren · 3 steps"]
      and tab.is_visible("Step 2 is next")
    expect tab.count(css(".written li")) == 0
    tab.click("Install Kestrel")
    expect tab.is_visible("Show step 2")

    guide.wren.send(Server.testers.set_removed(guide.id, guide.tester_id("ann"), true))
    expect ann.client.send(Server.home.tested()).is_empty()
  })
}
