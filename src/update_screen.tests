// Updating a guide through the page. Ann has passed every step, and Bo has opened none.
import test_tabs { BrowserTab, css }
import server/scenarios { wait }
import ./main { play }
import ./scenes { TestGuide, markdown, tested_by_ann, with_ann_and_bo }
import ./steps { Words }
import ./update { new_start }

with scenarios, test_tabs

fn previewing(guide: TestGuide, draft: Str) -> BrowserTab {
  tab = guide.wren.open_tab("/guides/{guide.id}/steps")
  tab.click("Update from a draft")
  tab.type("Markdown", draft)
  tab.click("Preview")
  tab
}

// Unchanged, rewritten, new, left out, taken out, and green lamps lost.
fn totals(tab: BrowserTab) -> Text { tab.texts(css(".totals dd")).join(" ") }

fn rows(tab: BrowserTab) -> List<Text> {
  [kinds, titles, numbers] = ["header .badge", "header h3", ".numbers"].map(
    it => tab.texts(css(".update-rows {it}"))
  ) else panic("there are three")
  List.filled_by(kinds.size, i => "{kinds[i]}: {titles[i]}, {numbers[i]}")
}

fn costs(tab: BrowserTab) -> List<Text> { tab.texts(css(".update-rows footer p")) }
fn alerts(tab: BrowserTab) -> List<Text> { tab.texts(css(".update .alert")) }

// Sections are numbered from 1.
fn picker(number: Int) -> Text { css(".update-rows > li:nth-child({number}) select") }

test "the writer sees what an update costs, and applies it" {
  play(() => {
    (guide, _, _) = tested_by_ann()
    draft = markdown(["Download", "Check the sum", "Start"]) + "## Set the port\nHow to use 8080."
    tab = previewing(guide, draft)
    expect tab.texts(css(".totals dt"))
      == ["Unchanged", "Rewritten", "New", "Left out", "Taken out", "Green lamps lost"]
    expect totals(tab) == "2 1 1 0 0 1" and alerts(tab).is_empty()
    expect rows(tab) == [
      "Unchanged: Download, Step 1 → 1",
      "New: Check the sum, Will be step 2",
      "Unchanged: Start, Step 3 → 3",
      "Rewritten: Set the port, Step 2 → 4",
    ]
    expect costs(tab)
      == ["ann and bo could turn it green.", "Loses its green lamp.", "bo could turn it green."]
    expect tab.texts(css(".update-rows del")).join(" ").contains("Set the port")
    expect tab.texts(css(".update-rows ins")).join(" ").contains("8080")
    expect guide.lamps() == [:green, :green, :green]

    tab.click("Apply")
    expect tab.texts(css(".step-row h3")) == ["Download", "Check the sum", "Start", "Set the port"]
    expect guide.lamps() == [:green, :dark, :green, :dark]
  })
}

test "only green lamps count as lost, whether they're rewritten or taken out" {
  play(() => {
    (guide, ann, _) = tested_by_ann()
    guide.add("Check")
    guide.add("Stop")
    guide.add("Clean up")
    ann.attempt(:guessed)
    ann.attempt(:stopped)
    tab = previewing(guide, "## Check\nLook.\n" + markdown(["Start"]))
    expect totals(tab) == "1 1 0 0 4 2" and alerts(tab).is_empty()
    expect rows(tab)[2..] == [
      "Taken out: Download, Was step 1",
      "Taken out: Set the port, Was step 2",
      "Taken out: Stop, Was step 5",
      "Taken out: Clean up, Was step 6",
    ]
    expect tab.texts(css(".lost"))
      == ["amber", "green", "green", "red"].map(color => "Loses its {color} lamp.")
        + ["Its lamp is already dark."]
  })
}

test "pasting the guide's own copy changes nothing, even with other line ends or numbers" {
  (from, to): (Str, Str) = each(("\n", "\n"), ("\n", "\r\n"), ("## ", "## 1"))
  play(() => {
    (guide, _, _) = tested_by_ann()
    odd = Words { title: "Use C #", instructions: "Type:\n# not a heading\n```\ncsc k.cs" }
    guide.wren.send(Server.steps.add(guide.id, odd))
    steps_tab = guide.wren.open_tab("/guides/{guide.id}/steps")
    steps_tab.click("Copy as Markdown")
    draft = (steps_tab.copied() else "").replace(from, to)
    expect not guide.preview(draft).has_changes
    tab = previewing(guide, draft)
    expect totals(tab) == "4 0 0 0 0 0" and alerts(tab) == ["There's nothing to change."]
    expect not tab.is_visible("Apply")
  })
}

test "a draft that can't be split is refused at its field, and one that can't be applied says so" {
  play(() => {
    (guide, _, _) = tested_by_ann()
    tab = previewing(guide, "## Download")
    expect tab.is_visible("The heading “Download” has no text. Put some under it.")
    draft = markdown(["Download", "Download", "Set the port", "Start"])
    tab.type("Markdown", draft)
    tab.click("Preview")
    expect alerts(tab) == [
      "This update can't be applied. Someone has already seen step 1, “Download”. Rewrite that step, or choose another title.",
    ]
    expect costs(tab) == ["This can't be added."] and not tab.is_visible("Apply")
    tab.click("Edit the draft")
    expect tab.value("Markdown") == draft
  })
}

test "if a tester spoils a rewrite first, Apply says so and shows a new preview" {
  play(() => {
    (guide, _, bo) = tested_by_ann()
    tab = previewing(guide, new_start)
    bo.pass(2)
    bo.open()
    wait(2s)
    tab.click("Apply")
    expect alerts(tab) == [
      "Nothing was saved. The lamps or fresh readers that this affects have changed since your preview. Check this new preview.",
    ]
    expect costs(tab) == ["Loses its green lamp.", "It needs a new tester."]
    expect guide.step(3).version == 1

    wait(2s)
    tab.click("Apply")
    expect guide.step(3).version == 2
  })
}

test "an update is applied once, whatever the network does" {
  play(() => {
    (guide, _, _) = tested_by_ann()
    tab = previewing(guide, new_start + "\n## Check\nLook.")
    tab.set_network(each(:lost_request(1), :lost_reply(1)))
    tab.click("Apply")
    wait(45s)
    expect tab.texts(css(".step-row .badge")) == ["v1", "v1", "v2", "v1"]
  })
}

test "the warning goes once the writer pairs a renamed step" {
  play(() => {
    (guide, _, _) = tested_by_ann()
    tab = previewing(guide, markdown(["Download", "Choose a port", "Start"]))
    expect totals(tab) == "2 0 1 0 1 1" and alerts(tab).size == 1
    expect alerts(tab)[0]
      .contains("pair it with its new section, or its readers will count as fresh")
    tab.type(picker(2), "Pair with 2. Set the port")
    expect totals(tab) == "2 1 0 0 0 1" and alerts(tab).is_empty()
    expect rows(tab)[1] == "Rewritten: Choose a port, Step 2 → 2"
    tab.click("Apply")
    expect guide.signal(2).version == 2 and guide.signal(2).unspoiled == ["bo"]
  })
}

test "a section whose step is given to another becomes new, which is refused" {
  play(() => {
    (guide, _, _) = tested_by_ann()
    tab = previewing(guide, markdown(["Download", "Set the port", "Start", "Choose a port"]))
    tab.type(picker(4), "Pair with 2. Set the port")
    expect tab.value(picker(2)) == "new" and not tab.is_visible("Apply")
    expect alerts(tab)[0].contains("seen step 2, “Choose a port”, which was once “Set the port”")

    tab.type(picker(4), "Leave it out")
    tab.type(picker(2), "Make it a new step")
    expect totals(tab) == "2 0 1 1 1 1"
    expect costs(tab) == ["bo could turn it green.", "Loses its green lamp."]
  })
}

test "an introduction that's left out changes nothing, and stays out until the draft is edited" {
  play(() => {
    (guide, _, _) = tested_by_ann()
    draft = "---\ntitle: Kestrel\n---\n# Kestrel\nWelcome.\n"
      + markdown(["Download", "Set the port", "Start"])
    tab = previewing(guide, draft)
    expect rows(tab)[..2] == ["New: Kestrel, Will be step 1", "Unchanged: Download, Step 1 → 2"]
    tab.type(picker(1), "Leave it out")
    expect rows(tab)[..2] == ["Left out: Kestrel, Not a step", "Unchanged: Download, Step 1 → 1"]
    expect alerts(tab) == ["There's nothing to change."] and not tab.is_visible("Apply")

    tab.click("Edit the draft")
    tab.click("Preview")
    expect totals(tab) == "3 0 0 1 0 0"
    tab.click("Edit the draft")
    tab.type("Markdown", markdown(["Download", "Set the port", "Start"]))
    tab.click("Preview")
    expect totals(tab) == "3 0 0 0 0 0"
  })
}

test "after a change in another tab, the new preview keeps each choice that still fits" {
  play(() => {
    (guide, _, _) = tested_by_ann()
    tab = previewing(guide, markdown(["Welcome", "Download", "Choose a port", "Launch"]))
    tab.type(picker(1), "Leave it out")
    tab.type(picker(3), "Pair with 2. Set the port")
    tab.type(picker(4), "Pair with 3. Start")
    guide.rewrite(1, "Fetch")
    guide.take_out(3)
    tab.click("Apply")
    expect guide.titles() == ["Fetch", "Set the port"]
    expect alerts(tab)[0]
      == "Nothing was saved. The steps' words or order have changed since your preview. Check this new preview."
    expect rows(tab) == [
      "Left out: Welcome, Not a step",
      "New: Download, Will be step 1",
      "Rewritten: Choose a port, Step 2 → 2",
      "New: Launch, Will be step 3",
      "Taken out: Fetch, Was step 1",
    ]
  })
}

test "on a bad network, the pickers end up agreeing with the preview that Apply would send" {
  play(() => {
    (guide, _, _) = tested_by_ann()
    tab = previewing(guide, markdown(["Download", "Set the port", "Start", "One", "Two", "Three"]))
    tab.set_network(:late_request(1s), only: "/_calls/preview/")
    tab.type(picker(4), "Leave it out")
    tab.type(picker(5), "Leave it out")
    expect tab.is_disabled("Apply")
    wait(10s)
    expect totals(tab) == "3 0 1 2 0 0"

    tab.set_network(:offline)
    tab.type(picker(6), "Leave it out")
    wait(1m)
    expect totals(tab) == "3 0 1 2 0 0"
    expect [4, 5, 6].map(number => tab.value(picker(number))) == ["left_out", "left_out", "new"]
  })
}

test "after several picks have failed, the next one is previewed by itself" {
  play(() => {
    (guide, _, _) = tested_by_ann()
    tab = previewing(guide, markdown(["Download", "Set the port", "Start", "One", "Two", "Three"]))
    tab.set_network(:offline)
    tab.type(picker(4), "Leave it out")
    tab.type(picker(5), "Leave it out")
    wait(2m)
    tab.set_network(:ok)
    tab.type(picker(6), "Leave it out")
    wait(10s)
    expect totals(tab) == "3 0 2 1 0 0"
    expect [4, 5, 6].map(number => tab.value(picker(number))) == ["new", "new", "left_out"]
  })
}

const renaming = "## Get it\nFetch it.\n## Set up\nEdit it.\n## Start\nHow to Start."

// Moves through a picker's options while it's closed, which picks each in turn.
fn press_down(tab: BrowserTab, number: Int, times: Int) {
  tab.focus(picker(number))
  for _ in 0..times { tab.press("down") }
}

test "passing over a step with the arrow keys doesn't take it from another section" {
  play(() => {
    (guide, _, _) = tested_by_ann(["Download", "Configure", "Start"])
    ids = [1, 2, 3].map(number => guide.step(number).id)
    tab = previewing(guide, renaming)
    press_down(tab, 1, 2)
    press_down(tab, 2, 3)
    tab.press("tab")
    expect rows(tab) == [
      "Rewritten: Get it, Step 1 → 1",
      "Rewritten: Set up, Step 2 → 2",
      "Unchanged: Start, Step 3 → 3",
    ]
    tab.click("Apply")
    expect [1, 2, 3].map(number => guide.step(number).id) == ids
    expect guide.titles() == ["Get it", "Set up", "Start"]
      and guide.lamps() == [:dark, :dark, :green]
  })
}

test "settling on a step takes it from another section, which doesn't get it back" {
  play(() => {
    (guide, _, _) = tested_by_ann(["Download", "Configure", "Start"])
    tab = previewing(guide, renaming)
    press_down(tab, 1, 2)
    press_down(tab, 2, 2)
    tab.press("tab")
    expect rows(tab) == [
      "New: Get it, Will be step 1",
      "Rewritten: Set up, Step 1 → 2",
      "Unchanged: Start, Step 3 → 3",
      "Taken out: Configure, Was step 2",
    ]
    press_down(tab, 2, 1)
    expect rows(tab)[..2] == ["New: Get it, Will be step 1", "Rewritten: Set up, Step 2 → 2"]
  })
}

test "a pairing is kept, and can be changed, after going back to the draft" {
  play(() => {
    (guide, _, _) = with_ann_and_bo(["Download", "Start"])
    paired: List<Text> = ["Rewritten: Get it, Step 1 → 1", "Unchanged: Start, Step 2 → 2"]
    tab = previewing(guide, "## Get it\nFetch it.\n" + markdown(["Start"]))
    press_down(tab, 1, 2)
    tab.click("Edit the draft")
    tab.click("Preview")
    expect rows(tab) == paired

    tab.press_in(picker(1), "up")
    expect rows(tab) == [
      "Left out: Get it, Not a step",
      "Unchanged: Start, Step 2 → 1",
      "Taken out: Download, Was step 1",
    ]
    tab.press("down")
    expect rows(tab) == paired
    tab.click("Apply")
    expect guide.titles() == ["Get it", "Start"] and guide.versions() == [2, 1]
  })
}

type Arrow = up | down
type Arrows = List<Arrow> where it.size <= 6
type SectionNumber = Int where 1 <= it <= 4

// The keys that are pressed in one section's picker before it's left.
data Visit { section: SectionNumber, keys: Arrows }
type Visits = List<Visit> where 1 <= it.size <= 4

test "arrow keys give the preview that picking their last option does, on any network" (
  visits: Visits,
  is_slow: Bool,
) {
  set_time_limit(5m)
  play(() => {
    (guide, _, _) = tested_by_ann(["Download", "Configure", "Start"])
    values = [Text("new"), "left_out"] + [1, 2, 3].map(number => guide.step(number).id)
    labels = [
      "Make it a new step",
      "Leave it out",
      "Pair with 1. Download",
      "Pair with 2. Configure",
      "Pair with 3. Start",
    ]

    // The last section takes "Start" if it's freed, unless that section has a choice.
    draft = "{renaming}\n## Start\nRun it."
    (keyed, direct) = (previewing(guide, draft), previewing(guide, draft))
    if is_slow {
      keyed.set_network(:late_request(1s), only: "/_calls/preview/")
    }

    for visit in visits {
      target = picker(visit.section)
      first = values.find(direct.value(target)) else panic("it's one of them")
      var last = first
      keyed.focus(target)
      for key in visit.keys {
        keyed.press(key.name)
        wait(600ms)
        last = (if key is :up { last - 1 } else { last + 1 }).clamp(0, 4)
      }

      keyed.press("tab")
      if last != first { direct.type(target, labels[last]) }
      direct.press_in(target, "tab")
      wait(10s)
      expect rows(keyed) == rows(direct) and keyed.value(target) == values[last]
    }
  })
}
