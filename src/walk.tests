import tasks
import test_tabs { BrowserTab, css }
import server/scenarios { anonymous, becomes_true, kill, start, wait }
import ./account { joined }
import ./journal
import ./main { play }
import ./scenes { drafted }
import ./testers
import ./steps { Words }

with scenarios

test "a tester is sent a step's words only once they've opened it, and in its turn" {
  play(() => {
    guide = drafted()
    ann = guide.tester("ann")
    expect ann.walk().open_step is none and ann.walk().step_count == 3
    expect ann.client.send(Server.walk.open(guide.id, guide.step(2).id)) fails e
      and e.message == "That isn't your next step."

    ann.open()
    expect ann.walk().open_step?.instructions == "How to Unpack."
    ann.log(:worked)
    expect ann.walk().place == Place { position: 1, status: :ready }
      and ann.walk().open_step is none
  })
}

test "a tester's log has their own entries, and nobody else's" {
  play(() => {
    guide = drafted()
    (ann, bo) = (guide.tester("ann"), guide.tester("bo"))
    ann.pass(1)
    bo.attempt(:helped, "Bo's note")
    ann.attempt(:guessed, "Ann's note")
    lines = ann.client.send(Server.journal.own(guide.id)).map(own => own.line)
    expect lines.map(line => "{line.title}: {line.note}") == ["Configure: Ann's note", "Unpack: "]
  })
}

test "a rewrite isn't offered or opened before a step that has been put in front of it" {
  outcome: Outcome = each(:worked, :stopped)
  play(() => {
    guide = drafted()
    ann = guide.tester("ann")
    ann.attempt(outcome)
    rewritten = guide.step(1).id
    guide.wren.send(Server.steps.move(guide.id, guide.step(3).id, rewritten))
    guide.rewrite(2, "Unzip what you launched")
    expect ann.client.send(Server.walk.open(guide.id, rewritten)) fails e
      and e.message == "First get past the steps that now come before it."
    expect ann.client.send(Server.journal.own(guide.id)).map(own => own.offers_rewrite) == [false]

    ann.pass(1)
    expect ann.client.send(Server.journal.own(guide.id)).map(own => own.offers_rewrite)
      == [false, true]
    ann.client.send(Server.walk.open(guide.id, rewritten))
  })
}

test "the writer, a stranger and a removed tester can't walk the guide" {
  play(() => {
    guide = drafted()
    ann = guide.tester("ann")
    ann.open()
    logging = ann.log_call(:worked)
    guide.wren.send(Server.testers.set_removed(guide.id, guide.tester_id("ann"), true))
    for other in [copy guide.wren, joined("mal"), copy ann.client] {
      expect other.send(Server.walk.current(guide.id)) fails e and e.kind is :not_found
      expect other.send(Server.journal.own(guide.id)) fails e and e.kind is :not_found
      expect other.send(Server.walk.open(guide.id, guide.step(1).id)) fails e
        and e.kind is :not_found
      expect other.send(logging) fails e and e.kind is :not_found
    }

    expect anonymous().send(Server.walk.current(guide.id)) fails e and e.kind is :signed_out
  })
}

test "of several tabs that log the same try at once, just one does" {
  play(() => {
    ann = drafted().tester("ann")
    ann.open()
    logging = ann.log_call(:stopped, "No such file.")
    simulate(only: [], () => {
      replies = tasks.map_index(3, _ => ann.client.post_call(logging))
      expect replies.count(reply => reply.contains("moved on in another tab")) == 2
      expect ann.client.send(Server.journal.own(ann.id)).size == 1
    })
  })
}

test "an entry is saved once, even if the server crashes or its disk fails" {
  play(() => {
    ann = drafted().tester("ann")
    ann.open()
    (same_call, logging) = (ann.client.with_header("idempotency-key", "k1"), ann.log_call(:worked))
    _ = simulate(() => same_call.post_call(logging))
    same_call.send(logging)
    kill()
    start([])
    expect ann.client.send(Server.journal.own(ann.id)).size == 1 and ann.walk().place.position == 1
  })
}

// ## Through the page

pub fn report(tab: BrowserTab, outcome: Str, note: Str = "") {
  tab.click(outcome)
  tab.type("What did you expect?", note)
  tab.click("Log it")
}

test "a tester walks a guide from its briefing to its end" with test_tabs {
  play(() => {
    guide = drafted(["Unpack", "Launch"])
    tab = guide.tester("ann").client.open_tab("/walk/{guide.id}")
    expect tab.is_visible("Use a clean laptop.") and not tab.screen().contains("Unpack")
    tab.click("Show step 1")
    expect tab.is_visible("Step 1 of 2") and tab.is_visible("How to Unpack.")
    report(tab, "It worked")
    expect tab.is_visible("Step 2 of 2 is next") and not tab.screen().contains("Launch")

    tab.click("Show step 2")
    report(tab, "I took a guess")
    expect tab.is_visible("Say what you expected, so that the writer can mend it.")
    report(tab, "I took a guess", "A port number.")
    expect tab.is_visible("You've reached the end")
    expect tab.texts(css(".log b")) == ["2. Launch", "1. Unpack"]
    expect tab.texts(css(".log .outcome")) == ["took a guess", "worked"]
    expect tab.texts(css(".log blockquote")) == ["A port number."]
    expect tab.attribute(css(".trail li:nth-child(2)"), "data-outcome") == "guessed"
  })
}

test "a tester is shown a command that's on the same line as its backticks" with test_tabs {
  instructions =
    each("Run:\n```sudo sh k.run```\nThen wait.", "Run:\n```sudo sh k.run\nreboot\n```")
  play(() => {
    guide = drafted([])
    guide.wren.send(Server.steps.add(guide.id, Words { title: "Install", instructions }))
    tab = guide.tester("ann").client.open_tab("/walk/{guide.id}")
    tab.click("Show step 1")
    expect tab.has_text(css(".step .instructions"), "sudo sh k.run")
  })
}

test "a stopped tester stays at the step, and can log another try" with test_tabs {
  play(() => {
    guide = drafted()
    tab = guide.tester("ann").client.open_tab("/walk/{guide.id}")
    tab.click("Show step 1")
    report(tab, "It stopped me", "There's no archive.")
    expect tab.has_text(css(".notice"), "This step stopped you")
      and tab.value("What did you expect?") == ""
    report(tab, "I needed outside help", "Wren sent it to me.")
    expect tab.attribute(css(".trail li:nth-child(1)"), "data-outcome") == "helped"
    expect tab.is_visible("Show step 2")
  })
}

test "after 20 tries a stop isn't repeated, but a rewrite or a success is still logged"
    with test_tabs {
  play(() => {
    guide = drafted()
    ann = guide.tester("ann")
    ann.open()
    for _ in 0..20 { ann.log(:stopped, "There's no archive.") }
    tab = ann.client.open_tab("/walk/{guide.id}")
    report(tab, "It stopped me", "Still none.")
    expect tab.screen().contains("You've logged this step 20 times.")
    expect tab.value("What did you expect?") == "Still none." and tab.count(css(".log li")) == 20

    guide.rewrite(1, "Unzip")
    ann.attempt(:stopped)
    expect guide.signal(1).lamp is :red
    expect ann.log(:stopped, "Still none.") fails e and e.message.contains("21 times")
    ann.log(:helped, "Wren sent it to me.")
    expect ann.walk().place.position == 1
  })
}

test "a rewrite doesn't change the words under a reader, and is offered once they're stopped"
    with test_tabs {
  play(() => {
    guide = drafted()
    tab = guide.tester("ann").client.open_tab("/walk/{guide.id}")
    tab.click("Show step 1")
    tab.type("What did you expect?", "A zip file.")
    guide.rewrite(1, "Unzip")
    expect becomes_true(2s, () => tab.screen().contains("rewritten this step since you opened it"))
    expect tab.is_visible("How to Unpack.") and tab.value("What did you expect?") == "A zip file."

    wait(1s)
    tab.click("It stopped me")
    tab.click("Log it")
    tab.click("Read the rewrite")
    expect tab.is_visible("How to Unzip.") and tab.texts(css(".log b")) == ["1. Unpack"]
  })
}

test "a tester can go back to a rewrite between steps, and then carries on" with test_tabs {
  play(() => {
    guide = drafted()
    ann = guide.tester("ann")
    ann.attempt(:stopped)
    ann.log(:worked)
    ann.pass(1)
    guide.rewrite(1, "Unzip")
    tab = ann.client.open_tab("/walk/{guide.id}")
    expect tab.count(css(".log button", text: "Try the rewrite")) == 1
    tab.click("Try the rewrite of Unpack")
    expect tab.is_visible("Step 1 of 3") and tab.is_visible("How to Unzip.")
    report(tab, "It worked")
    expect tab.is_visible("Show step 3") and not tab.screen().contains("Try the rewrite")
  })
}

test "a tester's log keeps the words that they read, and offers no rewrite in the middle of a step"
    with test_tabs {
  play(() => {
    guide = drafted()
    ann = guide.tester("ann")
    ann.pass(1)
    ann.open()
    guide.rewrite(1, "Unzip")
    tab = ann.client.open_tab("/walk/{guide.id}")
    tab.click("The words that you read")
    expect tab.texts(css(".log .instructions")) == ["How to Unpack."]
    expect not tab.screen().contains("Try the rewrite")
    expect ann.client.send(Server.walk.open(guide.id, guide.step(1).id)) fails e
      and e.message == "First log the step that you have open."
  })
}

test "an entry whose reply is lost is logged once" with test_tabs {
  play(() => {
    ann = drafted().tester("ann")
    tab = ann.client.open_tab("/walk/{ann.id}")
    tab.click("Show step 1")
    tab.set_network(:lost_reply(1))
    report(tab, "It stopped me", "There's no archive.")
    wait(45s)
    expect tab.texts(css(".log blockquote")) == ["There's no archive."]
  })
}

test "a tester whose step is taken out moves on, and keeps their entry on it" with test_tabs {
  play(() => {
    guide = drafted()
    ann = guide.tester("ann")
    ann.attempt(:stopped)
    tab = ann.client.open_tab("/walk/{guide.id}")
    guide.wren.send(Server.steps.take_out(guide.id, Seen.of(guide.step(1))))
    expect becomes_true(2s, () => tab.is_visible("Step 1 of 2 is next"))
    expect tab.texts(css(".log b")) == ["Unpack (taken out)"]
  })
}

test "the four outcomes are in even rows at every width" with test_tabs {
  play(() => {
    ann = drafted().tester("ann")
    ann.open()
    tab = ann.client.open_tab("/walk/{ann.id}")
    for width in [320, 390, 560, 700, 800, 900, 1024, 1280, 1920] {
      tab.resize(width, 900)
      boxes = tab.bounding_boxes(css(".outcomes label"))
      row_sizes = boxes.map(box => boxes.count(other => other.y == box.y))
      expect (width, row_sizes) == (width, List.filled(4, if width < 560 { 1 } else { 2 }))
    }
  })
}
