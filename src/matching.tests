// Steps that are added under a title that an older step has had.
import test_tabs { css }
import server/scenarios
import ./guides { Details }
import ./journal
import ./main { play }
import ./scenes { Reader, TestGuide, with_ann_and_bo }
import ./steps { Words }
import ./testers
import ./traffic
import ./walk

with scenarios, test_tabs

test "a step that's added again is blue for the tester it stopped, and green for a fresh one" {
  play(() => {
    (guide, ann, bo) = with_ann_and_bo(["Set the port"])
    ann.attempt(:stopped, "Which port?")
    old_step = guide.step(1)
    guide.take_out(1)
    again = Words { title: " set the PORT ", instructions: "Use 8080." }
    guide.wren.send(Server.steps.add(guide.id, again))
    expect guide.lamps() == [:dark] and guide.signal(1).unspoiled == ["bo"]

    tab = guide.wren.open_tab("/guides/{guide.id}/summary")
    expect tab.texts(css(".reserves b")) == ["bo"]
    tab.visit("/guides/{guide.id}/steps/{guide.step(1).id}")
    expect tab.texts(css(".unspoiled .name")) == ["bo"]
    tab.click("Rewrite")
    expect tab.is_visible("bo could still turn it green.")

    ann.pass(1)
    expect guide.lamps() == [:blue]
    bo.pass(1)
    expect guide.lamps() == [:green] and guide.signal(1).passed_by == ["bo"]

    lines = guide.wren.send(Server.journal.latest(guide.id, false, 9)).lines.reversed()
    expect lines.map(it => "{it.tester}|{it.title}|{it.outcome.name}|{it.is_first_sight}") == [
      "ann|Set the port|stopped|true",
      "ann| set the PORT |worked|false",
      "bo| set the PORT |worked|true",
    ]

    [version] = guide.wren.send(Server.journal.history(guide.id, old_step.id, 9))
      else panic("it had one wording")
    expect version.words == old_step.words and version.lines.map(it => it.note) == ["Which port?"]
  })
}

test "a title is refused while a step that someone has seen under it is still in the guide" {
  play(() => {
    (guide, ann, _) = with_ann_and_bo(["Download", "Set the port"])
    ann.open()
    tab = guide.wren.open_tab("/guides/{guide.id}/steps")
    tab.click("Paste a draft")
    tab.type("Markdown", "## Check\nLook at it.\n## Download\nGet it.")
    tab.click("Add these steps")
    expect tab.is_visible(
      "Someone has already seen step 1, “Download”. Rewrite that step, or choose another title."
    )
    expect guide.titles() == ["Download", "Set the port"]

    guide.add("Set the port")
    expect guide.signal(3).unspoiled == ["ann", "bo"]
  })
}

test "the refusal names the step as it's called now, if its title has changed" {
  play(() => {
    (guide, ann, _) = with_ann_and_bo(["Download", "Unzip"])
    ann.pass(2)
    guide.rewrite(2, "Unpack")
    tab = guide.wren.open_tab("/guides/{guide.id}/steps")
    tab.type("Step title", "Unzip")
    tab.type("Instructions", "Unzip it.")
    tab.click("Add step")
    expect tab.is_visible(
      "Someone has already seen step 2, “Unpack”, which was once “Unzip”. Rewrite that step, or choose another title."
    )
    expect guide.titles() == ["Download", "Unpack"]
  })
}

test "a removed tester stays spoiled, by any title that the step has had, and for later matches" {
  play(() => {
    (guide, ann, _) = with_ann_and_bo(["Unzip"])
    ann.open()
    guide.rewrite(1, "Unpack")
    guide.set_removed("ann", true)
    guide.take_out(1)
    guide.add("Unzip")
    guide.set_removed("ann", false)
    expect guide.signal(1).unspoiled == ["bo"]
    expect guide.add("Unzip") fails e and e.message.contains("step 1, “Unzip”")

    guide.rewrite(1, "Extract")
    guide.take_out(1)
    guide.add("Extract")
    expect guide.signal(1).unspoiled == ["bo"]
  })
}

test "a step is new to everyone under a new title, or in another guide" {
  play(() => {
    (guide, ann, _) = with_ann_and_bo(["Unzip"])
    ann.pass(1)
    instructions = guide.step(1).words.instructions
    guide.take_out(1)
    guide.wren.send(Server.steps.add(guide.id, Words { title: "Unpack", instructions }))
    expect guide.signal(1).unspoiled == ["ann", "bo"]

    id = guide.wren.send(Server.guides.create(Details { title: "Install Osprey", briefing: "" }))
    second = TestGuide { wren: guide.wren, id }
    _ = ann.client.send(Server.testers.join(second.code()))
    second.add("Unzip")
    expect second.signal(1).unspoiled == ["ann"]
  })
}

test "a draft's steps don't match each other, the first time that it's pasted or the second" {
  play(() => {
    (guide, ann, _) = with_ann_and_bo([])
    draft = "# Kestrel\n## Install\n### On Linux\nGet it.\n## Run\n### On Linux\nRun it."
    guide.wren.send(Server.steps.add_draft(guide.id, draft))
    expect guide.titles() == ["On Linux", "On Linux"]
    ann.pass(2)
    expect guide.lamps() == [:green, :green]

    for _ in 0..2 { guide.take_out(1) }
    guide.wren.send(Server.steps.add_draft(guide.id, draft))
    ann.pass(2)
    expect guide.lamps() == [:blue, :blue]
  })
}

test "someone who knows a step that's added again still opens it in turn, and waits at a hold" {
  play(() => {
    (guide, ann, _) = with_ann_and_bo(["Unzip", "Launch"])
    ann.pass(1)
    guide.take_out(1)
    guide.add("Unzip")
    step_id = guide.step(2).id
    expect ann.client.send(Server.walk.open(guide.id, step_id)) fails e
      and e.message == "That isn't your next step."

    guide.wren.send(Server.traffic.set_held(guide.id, step_id, true))
    ann.pass(1)
    expect ann.walk().place.status is :held and ann.walk().open_step is none
    expect ann.open() fails e and e.message == "The writer is holding this step for now."
  })
}

test "titles match whatever their case, and whatever spaces are at their ends" {
  title: Text = each("\u{a0}ÜBER DIE STRASSE\u{3000}", "\tu\u{308}ber die straße\n")
  play(() => {
    (guide, ann, _) = with_ann_and_bo(["Über die Straße"])
    ann.open()
    guide.take_out(1)
    guide.add(title)
    guide.add("Uber die Straße")
    expect guide.signal(1).unspoiled == ["bo"] and guide.signal(2).unspoiled == ["ann", "bo"]
  })
}

test "a # at a title's end only counts if there's no space before it" {
  play(() => {
    (guide, ann, _) = with_ann_and_bo(["Use C #", "Start"])
    ann.attempt(:stopped)
    expect guide.add("Use C") fails e and e.message.contains("seen step 1, “Use C #”.")
    guide.add("Use C#")
    expect guide.signal(3).unspoiled == ["ann", "bo"]
  })
}

const numbered = Words { title: "1. Set the port", instructions: "Set it." }

// A guide whose one step has stopped Ann.
fn stopped_by_numbered(is_pasted: Bool = false) -> (TestGuide, Reader, Reader) {
  (guide, ann, bo) = with_ann_and_bo([])
  add_titled(guide, numbered.title, is_pasted)
  ann.attempt(:stopped)
  (guide, ann, bo)
}

fn add_titled(guide: TestGuide, title: Str, is_pasted: Bool) {
  if is_pasted {
    guide.wren.send(Server.steps.add_draft(guide.id, "## {title}\nSet it."))
  } else {
    guide.wren.send(Server.steps.add(guide.id, Words { title, instructions: "Set it." }))
  }
}

test "a title is refused under any number or none, while its step is in the guide" {
  play(() => {
    (guide, _, _) = stopped_by_numbered()
    reason = "Someone has already seen step 1, “1. Set the port”. Rewrite that step, or choose another title."
    expect add_titled(guide, numbered.title, true) fails e and e.message == reason
    for title in ["Set the port", "2. Set the port", "3. 12. Set the port"] {
      expect guide.add(title) fails e and e.message == reason
    }

    others: List<Text> = [
      "1) Set the port", "1.Set the port", "1.2. Set the port", "v1. Set the port",
    ]
    for title in others { guide.add(title) }
    expect guide.titles()[1..] == others
  })
}

test "a numbered step isn't fresh again if it's typed and then pasted, or pasted and then typed" {
  is_pasted_first = each(false, true)
  play(() => {
    (guide, ann, _) = stopped_by_numbered(is_pasted: is_pasted_first)
    guide.take_out(1)
    add_titled(guide, numbered.title, not is_pasted_first)
    expect guide.titles() == [if is_pasted_first { "1. Set the port" } else { "Set the port" }]
    expect guide.signal(1).unspoiled == ["bo"]
    ann.pass(1)
    expect guide.lamps() == [:blue]
  })
}

test "an update leaves a step unchanged if its title is the heading, number and all" {
  play(() => {
    (guide, _, bo) = stopped_by_numbered()
    bo.pass(1)
    same = guide.preview("## 1. Set the port\nSet it.")
    expect not same.has_changes and same.sections[0].words == numbered

    for draft in ["## 1. Set the port\nSet it to 80.", "## 2. Set the port\nSet it."] {
      shown = guide.preview(draft)
      expect shown.sections.map(it => it.fate) == [:rewritten(guide.step(1).id, :green, [])]
      expect shown.taken_out.is_empty() and shown.sections[0].words.title == "Set the port"
    }
  })
}

// What a writer might type next in a title.
table Piece   | text: Str {
  word        | "Port"
  number      | "1. "
  long_number | "99999999999999999999. "
  digit       | "2"
  stop        | "."
  space       | " "
  no_break    | "\u{a0}"
  hash        | "#"
  spaced_hash | " #"
}

// So few that they always fit in a title.
type Pieces = List<Piece> where 1 <= it.size <= 5

test "whether a title is typed or pasted makes no difference to who is fresh" (
  pieces: Pieces,
  is_pasted_first: Bool,
) {
  title = pieces.map(it => Text(it.text)).join("")
  if title.is_blank() { return }
  play(() => {
    (guide, ann, _) = with_ann_and_bo([])
    add_titled(guide, title, is_pasted_first)
    ann.open()
    expect add_titled(guide, title, not is_pasted_first) fails e
      and e.message.starts_with("Someone has already seen step 1")
    guide.take_out(1)
    add_titled(guide, title, not is_pasted_first)
    expect guide.signal(1).unspoiled == ["bo"]
  })
}
