// The spec's rule about green lamps, from end to end.
import calls { Edit }
import tasks
import test_tabs { css }
import server/scenarios { becomes_true, kill, start }
import ./journal
import ./main { play }
import ./scenes { drafted, markdown, sampled, words }
import ./steps { Words }
import ./update
import ./walk

with scenarios

test "a rewrite clears that lamp alone, and only a fresh reader turns it green again" {
  play(() => {
    guide = drafted()
    (ann, bo) = (guide.tester("ann"), guide.tester("bo"))
    ann.pass(3)
    expect guide.lamps() == [:green, :green, :green]

    guide.rewrite(2, "Set it up")
    expect guide.lamps() == [:green, :dark, :green] and guide.signal(2).unspoiled == ["bo"]
    ann.client.send(Server.walk.open(guide.id, guide.step(2).id))
    ann.log(:worked)
    expect guide.lamps() == [:green, :blue, :green] and guide.signal(2).passed_by.is_empty()

    bo.pass(2)
    kill()
    start([])
    expect guide.lamps() == [:green, :green, :green]
    expect guide.signal(1).passed_by == ["ann", "bo"] and guide.signal(2).passed_by == ["bo"]
  })
}

test "only opening a step spoils a tester for its rewrite, even after they've been removed" {
  play(() => {
    guide = drafted()
    (ann, _) = (guide.tester("ann"), guide.tester("bo"))
    ann.open()
    expect guide.signal(1).unspoiled == ["ann", "bo"] and guide.signal(1).unseen_by == ["bo"]
    guide.rewrite(1, "Unzip")
    for is_removed in [true, false] {
      guide.wren.send(Server.testers.set_removed(guide.id, guide.tester_id("ann"), is_removed))
    }

    expect guide.signal(1).unspoiled == ["bo"]
  })
}

test "a tester who is removed isn't counted as unspoiled, but their pass stands" {
  play(() => {
    guide = drafted()
    guide.tester("ann").pass(1)
    guide.wren.send(Server.testers.set_removed(guide.id, guide.tester_id("ann"), true))
    expect guide.signal(1).passed_by == ["ann"] and guide.signal(2).unspoiled.is_empty()
  })
}

test "a pass that races a rewrite stays with the old words, and doesn't light the new" {
  play(() => {
    guide = drafted()
    ann = guide.tester("ann")
    ann.open()
    simulate(only: [], () => {
      _ = tasks.map_index(2, i => if i == 0 { ann.log(:worked) } else { guide.rewrite(1, "Unzip") })
      line = copy ann.client.send(Server.journal.own(guide.id))[0].line
      expect line.title == "Unpack" and line.version == 1 and not line.is_current
      expect guide.signal(1).lamp is :dark
    })
  })
}

test "going back to earlier words is a new version, which doesn't bring back their lamp" {
  play(() => {
    guide = drafted()
    guide.tester("ann").pass(1)
    guide.rewrite(1, "Unzip")
    guide.rewrite(1, "Unpack")
    expect guide.signal(1).version == 3 and guide.signal(1).lamp is :dark
  })
}

test "saving the same words, moving a step or adding one clears no lamp" {
  play(() => {
    guide = drafted(["Unpack", "Launch"])
    guide.tester("ann").pass(1)
    step = guide.step(1)
    same = Words { title: " Unpack", instructions: "How to Unpack.\n" }
    _ = guide.wren.send(Server.steps.rewrite(guide.id, step.id, Edit.of(step.words, same)))
    guide.wren.send(Server.steps.add(guide.id, words("Check")))
    guide.wren.send(Server.steps.move(guide.id, step.id, none))
    expect guide.lamps() == [:dark, :dark, :green]
  })
}

test "a space at either end isn't a rewrite, whichever keyboard or document it came from" {
  space: Str = each("\u{a0}", "\u{3000}", "\u{202f}", "\u{feff}")
  play(() => {
    guide = drafted(["Unpack"])
    guide.tester("ann").pass(1)
    step = guide.step(1)
    same = Words { title: "{space}Unpack{space}", instructions: "{space}How to Unpack.{space}" }
    _ = guide.wren.send(Server.steps.rewrite(guide.id, step.id, Edit.of(step.words, same)))
    expect (guide.signal(1).lamp, guide.signal(1).version) == (:green, 1)
  })
}

test "a tester can't see the board, or rewrite a step" {
  play(() => {
    guide = drafted()
    (ann, step) = (guide.tester("ann").client, guide.step(1))
    expect ann.send(Server.board.of(guide.id)) fails e and e.kind is :not_found
    expect ann.send(
      Server.steps.rewrite(guide.id, step.id, Edit.of(step.words, words("Mine")))
    ) fails e and e.kind is :not_found
  })
}

// ## Through the page

test "the control room shows the sample's lamps, testers and figures" with test_tabs {
  play(() => {
    guide = sampled()
    tab = guide.wren.open_tab("/guides/{guide.id}")
    expect tab.texts(css(".gauges dd")) == ["5 of 9", "0", "1", "0 of 5"]
    for i, lamp in ["green", "green", "green", "green", "blue", "amber", "red", "green", "dark"] {
      expect tab.attribute(css(".station:nth-child({i + 1}) .lamp"), "data-lamp") == lamp
    }

    riders = [1, 3, 5, 7, 9].map(number => tab.name_of(css(".station:nth-child({number}) .rider")))
    expect riders == [
      "Amara Okafor: Step 1 is next",
      "Jonas Berg: Step 3 is next",
      "Mei Tanaka: Reading step 5",
      "Tomás Reyes: Stopped at step 7",
      "Priya Nair: Reading step 9",
    ]
    expect tab.texts(css(".fresh")) == ["3 fresh", "3 fresh", "3 fresh", "5 fresh"]
  })
}

test "the control room follows a tester to the end, and warns when fresh readers run out"
    with test_tabs {
  play(() => {
    guide = drafted()
    tab = guide.wren.open_tab("/guides/{guide.id}")
    expect tab.is_visible("Nobody is on the line yet.")
    ann = guide.tester("ann")
    ann.attempt(:guessed)
    ann.pass(2)
    expect becomes_true(2s, () => tab.texts(css(".gauges dd")) == ["2 of 3", "1", "0", "1 of 1"])
    expect tab.texts(css(".end-of-line .name")) == ["ann"]
      and tab.texts(css(".none-left")) == ["0 fresh"]
  })
}

test "the control room of an empty guide says what to do, and is closed to a tester"
    with test_tabs {
  play(() => {
    guide = drafted([])
    expect guide.wren.open_tab("/guides/{guide.id}").is_visible("Write the first step")
    tab = guide.tester("ann").client.open_tab("/guides/{guide.id}")
    expect tab.is_visible("That guide doesn't exist, or isn't open to you.")
  })
}

test "the summary says who passed each green step, and who is unspoiled for the rest"
    with test_tabs {
  play(() => {
    guide = drafted()
    (ann, bo, cy) = (guide.tester("ann"), guide.tester("bo"), guide.tester("cy"))
    ann.pass(3)
    bo.pass(1)
    bo.attempt(:guessed)
    guide.rewrite(2, "Set it up")
    guide.rewrite(3, "Start it")
    tab = guide.wren.open_tab("/guides/{guide.id}/summary")
    expect tab.is_visible("1 of 3 steps passed on first sight")
      and tab.is_visible("Each of the rest still has a fresh reader.")
    expect tab.texts(css("a.step")) == ["2. Set it up", "3. Start it", "1. Unpack"]
    expect tab.texts(css(".state")) == ["Untried", "Untried", "Passed on first sight"]
    expect tab.texts(css(".passed .name")) == ["ann", "bo"]
    expect tab.texts(css("tr:has(a[href$='{guide.step(2).id}']) .name")) == ["cy"]
    expect tab.texts(css("tr:has(a[href$='{guide.step(3).id}']) .name")) == ["bo", "cy"]
    expect tab.texts(css(".reserves b")) == ["cy", "bo"]
    expect tab.texts(css(".reserves small"))
      == ["Unspoiled for steps 2 and 3", "Unspoiled for step 3"]

    cy.pass(1)
    cy.attempt(:helped)
    expect becomes_true(2s, () => tab.is_visible("You need a new tester for step 2."))
    guide.tester("di").pass(3)
    expect becomes_true(
      2s,
      () => tab.is_visible("Every lamp is green, so the guide is ready to ship."),
    )
  })
}

test "who to ask next shows all of a tester's steps on a phone and on a desktop" with test_tabs {
  play(() => {
    guide = drafted(["A", "B", "C", "D", "E", "F", "G", "H"])
    _ = guide.tester("ann")
    tab = guide.wren.open_tab("/guides/{guide.id}/summary")
    for width in [390, 1366, 2560] {
      tab.resize(width, 900)
      expect (width, tab.overflows_horizontally(css(".reserves small"))) == (width, false)
    }

    expect tab.texts(css(".reserves small")) == ["Unspoiled for steps 1–8"]
  })
}

test "nothing in who to ask next is cut off at any width, even for the longest list and name"
    with test_tabs {
  set_time_limit(2m)
  play(() => {
    titles = List.filled_by(100, i => "Part {i + 1}")
    guide = drafted(List.filled_by(50, i => titles[2 * i + 1][..]))
    ann = guide.tester("ann")
    ann.pass(50)
    guide.wren.send(update.applying(guide, markdown(titles.map(it => it[..]))))
    _ = guide.tester("w".repeat(40))

    tab = guide.wren.open_tab("/guides/{guide.id}/summary")
    for width in [320, 390, 900, 961, 1024, 1366, 1920, 2560] {
      tab.resize(width, 900)
      expect (width, tab.overflows_horizontally(css("aside, .reserves :is(li, div, b, small)")))
        == (width, false)
      (list, row) =
        (tab.bounding_box(css(".reserves li:last-child small")), tab.bounding_box(css("aside")))
      expect list.y + list.height <= row.y + row.height and row.x + row.width <= F64(width)
    }

    odd_numbers = List.filled_by(49, i => "{2 * i + 1}").join(", ")
    expect tab.texts(css(".reserves small"))
      == List.filled(2, "Unspoiled for steps {odd_numbers}, and 99")
  })
}

test "a guide isn't called ready to ship while a green step's wording has stopped someone"
    with test_tabs {
  play(() => {
    guide = drafted(["Download", "Set the port", "Start"])
    (ann, bo) = (guide.tester("ann"), guide.tester("bo"))
    ann.pass(3)
    bo.pass(1)
    bo.attempt(:stopped)
    expect guide.lamps() == [:green, :green, :green]
    tab = guide.wren.open_tab("/guides/{guide.id}/summary")
    expect tab.texts(css(".verdict p")) == ["Every lamp is green, but step 2 stopped someone."]

    // Getting through at a second try doesn't undo the stop.
    bo.log(:worked)
    bo.attempt(:stopped)
    tab.reload()
    expect tab.texts(css(".verdict p"))
      == ["Every lamp is green, but steps 2 and 3 stopped someone."]

    guide.rewrite(2, "Choose a port")
    guide.rewrite(3, "Launch")
    guide.tester("cy").pass(3)
    tab.reload()
    expect tab.texts(css(".verdict p")) == ["Every lamp is green, so the guide is ready to ship."]
  })
}

test "a guide with no steps isn't called ready to ship" with test_tabs {
  play(() => {
    guide = drafted([])
    expect guide.wren.open_tab("/guides/{guide.id}/summary")
      .is_visible("There's nothing to test yet.")
  })
}
