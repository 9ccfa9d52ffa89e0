import test_tabs { css }
import server/scenarios { wait }
import ./account { joined, signed_in }
import ./main { play }
import ./scenes { TestGuide, drafted, words }
import ./guides { Details }
import ./journal
import ./update

with scenarios, test_tabs

test "a writer adds steps, but not a blank one, and takes one out" {
  play(() => {
    guide = drafted(["Unpack"])
    tab = guide.wren.open_tab("/guides/{guide.id}/steps")
    tab.type("Step title", "Launch")
    tab.type("Instructions", " ")
    tab.click("Add step")
    expect tab.is_visible("Enter instructions of up to 5,000 characters.")
    tab.type("Instructions", "Run it.")
    tab.click("Add step")
    expect tab.texts(css(".step-row h3")) == ["Unpack", "Launch"] and tab.value("Step title") == ""

    tab.click("Take out Unpack")
    expect tab.screen()
      .contains("under a title that it has had, those who have seen it won't count as fresh")
    tab.click("Take it out")
    expect tab.texts(css(".step-row h3")) == ["Launch"]
  })
}

test "a step is added once, whatever the network does" {
  play(() => {
    guide = drafted([])
    tab = guide.wren.open_tab("/guides/{guide.id}/steps")
    tab.type("Step title", "Launch")
    tab.type("Instructions", "Run it.")
    tab.set_network(each(:lost_request(1), :lost_reply(1)))
    tab.click("Add step")
    wait(45s)
    expect guide.titles() == ["Launch"]
  })
}

test "a writer moves a step down one place with the keys" {
  play(() => {
    guide = drafted()
    tab = guide.wren.open_tab("/guides/{guide.id}/steps")
    tab.focus(css(".step-list li:first-child > button"))
    for key in ["space", "down", "space"] { tab.press(key) }
    expect guide.titles() == ["Configure", "Unpack", "Launch"]
    expect tab.texts(css(".step-row h3")) == ["Configure", "Unpack", "Launch"]
  })
}

test "steps are moved, unless the neighbor has gone" {
  play(() => {
    guide = drafted()
    (unpack, launch) = (guide.step(1), guide.step(3))
    guide.wren.send(Server.steps.move(guide.id, launch.id, unpack.id))
    expect guide.titles() == ["Launch", "Unpack", "Configure"]
    guide.wren.send(Server.steps.move(guide.id, unpack.id, none))
    expect guide.titles() == ["Launch", "Configure", "Unpack"]

    guide.wren.send(Server.steps.take_out(guide.id, Seen.of(launch)))
    expect guide.wren.send(Server.steps.move(guide.id, unpack.id, launch.id)) fails e
      and e.message.contains("nothing was moved")
    expect guide.titles() == ["Configure", "Unpack"]
  })
}

test "neither a stranger nor an admin can read or change a guide's steps" {
  play(() => {
    guide = drafted()
    for other in [joined("mal"), signed_in("admin")] {
      expect other.send(Server.steps.list(guide.id)) fails e and e.kind is :not_found
      expect other.send(Server.steps.add(guide.id, words("Spy"))) fails e and e.kind is :not_found
      expect other.send(Server.steps.take_out(guide.id, Seen.of(guide.step(1)))) fails e
        and e.kind is :not_found
    }
  })
}

test "a writer is told what a rewrite costs, and old entries stay under the old words" {
  play(() => {
    guide = drafted()
    (ann, bo, _) = (guide.tester("ann"), guide.tester("bo"), guide.tester("cy"))
    ann.attempt(:worked, "Easy.")
    bo.open()
    tab = guide.wren.open_tab("/guides/{guide.id}")
    tab.click("Unpack")
    expect tab.texts(css(".passed .name")) == ["ann"]
      and tab.texts(css(".unspoiled .name")) == ["bo", "cy"]
    tab.click("Rewrite")
    expect tab.is_visible("This will put out a green lamp. cy could still turn it green.")
    tab.type("Instructions", "Unzip it.")
    tab.click("Save the rewrite")

    expect tab.texts(css(".version .instructions")) == ["Unzip it.", "How to Unpack."]
    expect tab.texts(css(".version blockquote")) == ["Easy."]
      and tab.texts(css(".earlier blockquote")) == ["Easy."]
    tab.click("What changed from version 1")
    expect tab.texts(css(".version del")).join(" ").contains("Unpack")
    expect tab.texts(css(".version ins")).join(" ").contains("Unzip")
    expect tab.texts(css(".standing h2")) == ["Untried"]
      and tab.texts(css(".unspoiled .name")) == ["cy"]
    expect ann.client.send(Server.journal.history(guide.id, guide.step(1).id, 9)) fails e
      and e.kind is :not_found
  })
}

test "a screen that's out of date can't overwrite a rewrite, or take out a step that has one" {
  play(() => {
    guide = drafted()
    stale = guide.step(1)
    guide.rewrite(1, "Unzip")
    expect guide.wren.send(
      Server.steps.rewrite(guide.id, stale.id, Edit.of(stale.words, words("Untar")))
    ) fails e and e.code == "changed_elsewhere"
    expect guide.wren.send(Server.steps.take_out(guide.id, Seen.of(stale))) fails e
      and e.code == "changed_elsewhere"
    expect guide.titles() == ["Unzip", "Configure", "Launch"]
  })
}

test "a step that has been taken out still shows its log, and can't be rewritten" {
  play(() => {
    guide = drafted()
    guide.tester("ann").attempt(:guessed, "Which file?")
    step = guide.step(1)
    guide.wren.send(Server.steps.take_out(guide.id, Seen.of(step)))
    tab = guide.wren.open_tab("/guides/{guide.id}")
    tab.click("Unpack (taken out)")
    expect tab.is_visible("Which file?") and not tab.is_visible("Rewrite")
    expect guide.wren.send(
      Server.steps.rewrite(guide.id, step.id, Edit.of(step.words, words("Untar")))
    ) fails e and e.message == "That step has been taken out."
  })
}

test "a pasted draft becomes steps, and the guide is copied out with its current words" {
  play(() => {
    guide = drafted(["Unpack"])
    tab = guide.wren.open_tab("/guides/{guide.id}/steps")
    tab.click("Paste a draft")
    tab.type("Markdown", "No heading.")
    tab.click("Add these steps")
    expect tab.screen().contains("Begin with a heading")
    tab.type("Markdown", "## Launch\nRun it.")
    tab.click("Add these steps")
    guide.rewrite(1, "Unzip")
    wait(2s)
    tab.click("Copy as Markdown")
    expect tab.copied()
      == "# Install Kestrel\n\n## 1. Unzip\n\nHow to Unzip.\n\n## 2. Launch\n\nRun it.\n"
  })
}

// Writes a step for each of these, copies the guide out, and expects to find the same steps in it.
fn expect_same_steps_copied(all_instructions: [Text]) {
  guide = drafted([])
  for i, text in all_instructions {
    (title, instructions) = ("Part {i}", Instructions.of(text) else panic("it's short"))
    guide.wren.send(Server.steps.add(guide.id, Words { title, instructions }))
  }

  tab = guide.wren.open_tab("/guides/{guide.id}/steps")
  tab.click("Copy as Markdown")
  expect outline.steps_in(tab.copied() else "").map(step => Text(step.title)) == guide.titles()
}

test "the guide that's copied out has the steps that were tested, and no others" {
  instructions: Text = each("Run:\n```\nsh k.run", "As root:\n# sh k.run\nThen wait.")
  play(() => expect_same_steps_copied([instructions, "Launch it."]))
}

const line_kinds: List<Text> = ["Do it.", "  # as root", "```", "````sh", "~~~", "1. ```"]

test "no three lines of a step change which steps are copied out" {
  set_time_limit(2m)
  first = line_kinds[each(0..line_kinds.size)]
  texts = line_kinds.flat_map(second => line_kinds.map(third => "{first}\n{second}\n{third}"))
  play(() => expect_same_steps_copied(texts))
}

test "a draft with too many steps adds none" {
  play(() => {
    guide = drafted(["Unpack"])
    expect guide.wren.send(Server.steps.add_draft(guide.id, "# A\nDo it.\n".repeat(100))) fails e
      and e.message.contains("up to 100 steps")
    expect guide.titles() == ["Unpack"]
  })
}

test "a draft with a bare heading where a step should be is refused, and adds nothing" {
  rest = each("## Check\nLook at it.", "")
  play(() => {
    guide = drafted([])
    tab = guide.wren.open_tab("/guides/{guide.id}/steps")
    tab.click("Paste a draft")
    tab.type("Markdown", "## Install\nRun it.\n## Reboot\n{rest}")
    tab.click("Add these steps")
    expect tab.is_visible("The heading “Reboot” has no text. Put some under it.")
    expect guide.titles().is_empty()
  })
}

const full_refusal = "A guide can have up to 100 steps. Take one out, or start a second guide."

fn parts(count: Size) -> Text { List.filled_by(count, i => "## Part {i}\nDo it.\n").join("") }

fn full_guide() -> TestGuide {
  guide = drafted([])
  guide.wren.send(Server.steps.add_draft(guide.id, parts(100)))
  guide
}

test "a writer who types a 101st step is told how to make room" {
  play(() => {
    guide = full_guide()
    tab = guide.wren.open_tab("/guides/{guide.id}/steps")
    tab.type("Step title", "Launch")
    tab.type("Instructions", "Run it.")
    tab.click("Add step")
    expect tab.is_visible(full_refusal)
  })
}

type Way = typing | pasting | updating

// Tries to add one step, and returns why that was refused.
fn refusal_of(guide: TestGuide, way: Way) -> Text? {
  draft = "## Launch\nRun it."
  match way {
    :typing => guide.add("Launch")
    :pasting => guide.wren.send(Server.steps.add_draft(guide.id, draft))
    :updating => {
      whole = parts(guide.titles().size) + draft
      if guide.preview(whole).refusal is some(reason) { return reason }

      guide.wren.send(update.applying(guide, whole))
    }
  } catch refused {
    return refused.message
  }

  none
}

test "however a step is added to a full guide, doing as the refusal says gets it in" {
  way = Way.all[each(0..Way.all.size)]
  play(() => {
    guide = full_guide()
    expect refusal_of(guide, way) == full_refusal
    guide.take_out(100)
    expect refusal_of(guide, way) is none and guide.titles().last() == "Launch"

    id = guide.wren.send(Server.guides.create(Details { title: "Part two", briefing: "" }))
    expect refusal_of(TestGuide { wren: guide.wren, id }, way) is none
  })
}
