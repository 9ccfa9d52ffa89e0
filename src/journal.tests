import test_tabs { css }
import server/scenarios { becomes_true }
import ./main { play }
import ./scenes { TestGuide, drafted, sampled }

with scenarios, test_tabs

test "the log runs newest first, and an old entry keeps the title that its author read" {
  play(() => {
    guide = drafted()
    (ann, bo) = (guide.tester("ann"), guide.tester("bo"))
    tab = guide.wren.open_tab("/guides/{guide.id}")
    expect tab.is_visible("Entries appear here as they're logged.")
    ann.attempt(:stopped, "It's a zip.")
    guide.rewrite(1, "Unzip")
    ann.attempt(:worked, "")
    bo.attempt(:helped, "I have no unzip.")

    expect becomes_true(2s, () => tab.texts(css(".log b")) == ["bo", "ann", "ann"])
    expect tab.texts(css(".log .outcome")) == ["needed help", "worked", "stopped"]
    expect tab.texts(css(".log .about a")) == ["1. Unzip", "1. Unzip", "1. Unpack"]
    expect tab.texts(css(".log blockquote")) == ["I have no unzip.", "It's a zip."]
    expect tab.texts(css(".log li:nth-child(2) .badge")) == ["not first sight"]
    expect tab.texts(css(".log li:nth-child(3) .badge")) == ["v1, since rewritten"]

    tab.click("Trouble")
    expect tab.texts(css(".log .outcome")) == ["needed help", "stopped"]
    expect ann.client.send(Server.journal.latest(guide.id, false, 9)) fails e
      and e.kind is :not_found
  })
}

// A guide whose first step has stopped three testers 41 times in all.
fn much_tried() -> TestGuide {
  guide = drafted()
  readers = ["ann", "bo", "cy"].map(name => guide.tester(name))
  for reader in readers { reader.open() }
  for number in 1..=41 { readers[number % 3].log(:stopped, "Try {number}") }
  guide
}

test "a long log shows its older entries when asked" {
  play(() => {
    guide = much_tried()
    tab = guide.wren.open_tab("/guides/{guide.id}")
    expect tab.count(css(".log li")) == 40
      and tab.is_visible("Try 41")
      and not tab.is_visible("Try 1")
    tab.click("Show older entries")
    expect tab.is_visible("Try 1") and not tab.is_visible("Show older entries")
  })
}

test "a step's screen has each wording's newest entries, and shows the older ones when asked" {
  play(() => {
    guide = much_tried()
    guide.rewrite(1, "Unzip")
    guide.tester("di").attempt(:guessed, "Which zip?")
    tab = guide.wren.open_tab("/guides/{guide.id}/steps/{guide.step(1).id}")
    tries = List.filled_by(41, i => "Try {i + 1}")
    expect tab.texts(css(".log blockquote")) == ["Which zip?"] + tries[1..]
    tab.click("Show older entries")
    expect tab.texts(css(".log blockquote")) == ["Which zip?"] + tries
    expect not tab.is_visible("Show older entries")
  })
}

test "trouble spots are ranked worst first, and a rewrite takes a step off the list" {
  play(() => {
    guide = sampled()
    tab = guide.wren.open_tab("/guides/{guide.id}")
    expect tab.texts(css(".spots a"))
      == ["7. Open the firewall", "6. Add the token to the config", "4. Run the installer"]
    expect tab.texts(css(".spots small"))
      == ["1 stopped, 1 needed help", "1 needed help, 1 guessed", "1 guessed"]
    expect tab.texts(css(".spots .score")) == ["8", "4", "1"]
    expect tab.attribute(css(".spots li:nth-child(2) i"), "style") is some(style)
      and style.contains("50%")
    guide.rewrite(7, "Open port 7443")
    expect becomes_true(2s, () => tab.texts(css(".spots .score")) == ["4", "1"])
  })
}
