import test_tabs { css }
import server/scenarios { wait }
import ./account { joined, signed_in }
import ./main { play }
import ./scenes { drafted, words }

with scenarios, test_tabs

test "a writer adds steps, but not a blank one, and takes one out" {
  play(() => {
    guide = drafted(["Unpack"])
    tab = guide.wren.open_tab("/guides/{guide.id}/steps")
    tab.type("Step title", "Launch")
    tab.type("Instructions", " ")
    tab.click("Add step")
    expect tab.is_visible("Enter instructions of up to 5,000 characters.")
    tab.type("Instructions", "Run it.")
    tab.click("Add step")
    expect tab.texts(css(".step-row h3")) == ["Unpack", "Launch"] and tab.value("Step title") == ""

    tab.click("Take out Unpack")
    tab.click("Take it out")
    expect tab.texts(css(".step-row h3")) == ["Launch"]
  })
}

test "a step is added once, whatever the network does" {
  play(() => {
    guide = drafted([])
    tab = guide.wren.open_tab("/guides/{guide.id}/steps")
    tab.type("Step title", "Launch")
    tab.type("Instructions", "Run it.")
    tab.set_network(each(:lost_request(1), :lost_reply(1)))
    tab.click("Add step")
    wait(45s)
    expect guide.titles() == ["Launch"]
  })
}

test "steps are moved, unless the neighbor has gone" {
  play(() => {
    guide = drafted()
    (unpack, launch) = (guide.step(1), guide.step(3))
    guide.wren.send(Server.steps.move(guide.id, launch.id, unpack.id))
    expect guide.titles() == ["Launch", "Unpack", "Configure"]
    guide.wren.send(Server.steps.move(guide.id, unpack.id, none))
    expect guide.titles() == ["Launch", "Configure", "Unpack"]

    guide.wren.send(Server.steps.take_out(guide.id, Seen.of(launch)))
    expect guide.wren.send(Server.steps.move(guide.id, unpack.id, launch.id)) fails e
      and e.message.contains("nothing was moved")
    expect guide.titles() == ["Configure", "Unpack"]
  })
}

test "neither a stranger nor an admin can read or change a guide's steps" {
  play(() => {
    guide = drafted()
    for other in [joined("mal"), signed_in("admin")] {
      expect other.send(Server.steps.list(guide.id)) fails e and e.kind is :not_found
      expect other.send(Server.steps.add(guide.id, words("Spy"))) fails e and e.kind is :not_found
      expect other.send(Server.steps.take_out(guide.id, Seen.of(guide.step(1)))) fails e
        and e.kind is :not_found
    }
  })
}
