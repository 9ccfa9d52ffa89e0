// Splitting a step through the page.
import test_tabs { BrowserTab, css }
import server/scenarios { wait }
import ./main { play }
import ./scenes { TestGuide }
import ./split { configuring, two_things, with_code }

with scenarios, test_tabs

fn step_screen(guide: TestGuide) -> BrowserTab {
  guide.wren.open_tab("/guides/{guide.id}/steps/{guide.step(2).id}")
}

fn split_form(guide: TestGuide) -> BrowserTab {
  tab = step_screen(guide)
  tab.click("Split")
  expect tab.is_focused(css(".picked input"))
  tab.type("Title of the second part", "Choose a port")
  tab
}

fn notice(tab: BrowserTab) -> Text { tab.texts(css("form .notice")).join("") }

test "the writer sees both parts, and saves them" {
  play(() => {
    (guide, ann, _) = configuring()
    tab = split_form(guide)
    tab.click("Set the port.")
    expect tab.texts(css(".part h3")) == ["Configure", "Choose a port"]
    expect tab.texts(css(".part .instructions")) == ["Open the config.", "Set the port."]
    expect notice(tab) == "Nobody who has seen this step can turn either part green."
    expect guide.titles().size == 3

    tab.click("Save the split")
    expect tab.texts(css(".version .eyebrow")) == ["Version 2 · current", "Version 1"]
    expect tab.texts(css(".version .instructions p"))
      == ["Open the config.", "Open the config.", "Set the port."]
    expect tab.is_visible("Step 2 of 4") and not tab.is_visible("Save the split")

    tab.click("Steps")
    expect tab.texts(css(".step-row h3")) == ["Download", "Configure", "Choose a port", "Start"]
    tab.click("Copy as Markdown")
    tab.click("Update from a draft")
    tab.type("Markdown", tab.copied() else "")
    tab.click("Preview")
    expect tab.is_visible("There's nothing to change.")

    walking = ann.client.open_tab("/walk/{guide.id}")
    expect walking.is_visible("Step 2 of 4 is next")
  })
}

test "only an opening fence or a line outside the code is offered, and the parts follow the pick" {
  play(() => {
    (guide, _, _) = configuring(with_code)
    tab = split_form(guide)
    expect tab.texts(css(".lines label")).map(it => Text(it.trim())) == ["```", "Then wait."]
    expect tab.count(css(".lines > *")) == 7
    expect tab.count(css(".part:last-child pre")) == 1

    tab.click("Copy code")  // It's inside the form, but doesn't send it.
    tab.click("Then wait.")
    expect tab.count(css(".part:first-child pre")) == 1 and tab.count(css(".part pre")) == 1
    tab.click("Save the split")
    expect guide.step(3).words.instructions == "  Then wait."
  })
}

test "a step of one line, or of one block of code, says that it can't be split" {
  instructions = each("Open the config.", "```\nmake\nmake install\n```")
  play(() => {
    (guide, _, _) = configuring(instructions)
    tab = step_screen(guide)
    expect tab.is_visible("This step can't be split.")
    expect not tab.is_visible("Split") and tab.is_visible("Rewrite")
  })
}

test "the writer is told of a green lamp, even one that's lit as they choose, and of a hold" {
  play(() => {
    (guide, ann, bo) = configuring()
    tab = split_form(guide)
    ann.pass(1)
    wait(2s)
    expect notice(tab)
      == "This will put out a green lamp. Nobody who has seen this step can turn either part green."

    bo.pass(2)
    tab.click("Hold fresh readers here")
    wait(2s)
    expect notice(tab)
      == "This will put out a green lamp. You'll need a new tester to turn either part green. Both parts will be held."
    tab.click("Cancel")
    expect guide.lamps() == [:green, :green, :dark] and tab.is_visible("Split")
  })
}

test "each refused title has its own reason, and the writer can then type another" {
  play(() => {
    (guide, _, _) = configuring()
    tab = split_form(guide)
    for (title, reason) in [
      ("download", "Someone has already seen step 1, “Download”."),
      ("", "Enter a title for the second part."),
      ("a".repeat(121), "Enter a title of up to 120 characters."),
    ] {
      tab.type("Title of the second part", title)
      tab.click("Save the split")
      expect tab.screen().contains(reason)
      expect guide.titles().size == 3 and guide.step(2).version == 1
    }

    tab.type("Title of the second part", "Choose a port")
    tab.click("Save the split")
    expect guide.titles().size == 4
  })
}

test "a rewrite in another tab stands, until the writer starts again from it" {
  play(() => {
    (guide, _, _) = configuring()
    (tab, other) = (split_form(guide), step_screen(guide))
    other.click("Rewrite")
    other.type("Instructions", "Stop it.\nOpen it.\nSet it.")
    other.click("Save the rewrite")
    wait(2s)
    for _ in 0..2 {
      tab.click("Save the split")
      expect tab.screen().contains("since your screen showed it, so it wasn't split.")
      expect guide.titles().size == 3 and guide.step(2).version == 2
    }

    expect tab.texts(css(".part .instructions")) == ["Open the config.", "Set the port."]
    tab.click("Start again from version 2")
    expect tab.is_checked("Open it.") and not tab.screen().contains("rewritten")
    tab.click("Save the split")
    expect [2, 3].map(number => Text(guide.step(number).words.instructions))
      == ["Stop it.", "Open it.\nSet it."]
  })
}

test "starting again from a rewrite that can't be split closes the form" {
  play(() => {
    (guide, _, _) = configuring()
    tab = split_form(guide)
    guide.rewrite(2, "Set it up")
    wait(2s)
    tab.click("Start again from version 2")
    expect tab.screen().contains("can't be split") and not tab.is_visible("Save the split")
  })
}

test "a step that's taken out in another tab isn't split, and the writer is told why" {
  play(() => {
    (guide, _, _) = configuring()
    tab = split_form(guide)
    guide.take_out(2)
    wait(2s)
    tab.click("Save the split")
    expect tab.is_visible("That step has been taken out.")
    expect guide.titles() == ["Download", "Start"]
    tab.click("Cancel")
    expect not tab.is_visible("Split")
  })
}

test "a step is split once, whatever the network does" {
  play(() => {
    (guide, _, _) = configuring("{two_things}\nSave it.")
    tab = split_form(guide)
    tab.set_network(each(:lost_request(1), :lost_reply(1)))
    tab.click("Save the split")
    wait(45s)
    expect guide.titles() == ["Download", "Configure", "Choose a port", "Start"]
    expect not tab.is_visible("Save the split") and not tab.screen().contains("rewritten")
  })
}
