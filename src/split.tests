// Splitting a step, without the page.
import calls { Edit, ExportCall }
import server/scenarios { kill, start }
import ../share/markup
import ./account { joined }
import ./guides
import ./journal
import ./main { play }
import ./progress { Place }
import ./scenes { Reader, TestGuide, drafted, with_ann_and_bo }
import ./steps { Words }
import ./traffic
import ./update { applying }

with scenarios

pub const two_things = "Open the config.\n\nSet the port."
pub const with_code = "Run this:\n```\nmake\n\nmake install\n```\n  Then wait."

// A guide whose second step has these instructions. Ann has passed the first, and Bo has opened
// none.
pub fn configuring(instructions: Instructions = two_things) -> (TestGuide, Reader, Reader) {
  guide = drafted(["Download"])
  guide.wren.send(Server.steps.add(guide.id, Words { title: "Configure", instructions }))
  guide.add("Start")
  (ann, bo) = (guide.tester("ann"), guide.tester("bo"))
  ann.pass(1)
  (guide, ann, bo)
}

// Returns the call that splits a step as it is now.
pub fn splitting(
  guide: TestGuide,
  number: Int = 2,
  line: Int = 2,
  title: Str = "Choose a port",
) -> ExportCall<()> {
  Server.split.save(guide.id, Seen.of(guide.step(number)), line, title)
}

fn set_held(guide: TestGuide, number: Int, is_held: Bool) {
  guide.wren.send(Server.traffic.set_held(guide.id, guide.step(number).id, is_held))
}

fn rewrite_configure(guide: TestGuide, instructions: Instructions) {
  step = guide.step(2)
  change = Edit.of(step.words, Words { title: "Configure", instructions })
  _ = guide.wren.send(Server.steps.rewrite(guide.id, step.id, change))
}

test "a split rewrites its step, and puts the second part straight after it" {
  play(() => {
    (guide, ann, _) = configuring()
    guide.wren.send(splitting(guide))
    kill()
    start([])
    expect guide.listed().map(it => "{it.words.title} v{it.version}: {it.words.instructions}") == [
      "Download v1: How to Download.",
      "Configure v2: Open the config.",
      "Choose a port v1: Set the port.",
      "Start v1: How to Start.",
    ]
    expect guide.lamps() == [:green, :dark, :dark, :dark]
    expect guide.wren.send(Server.journal.history(guide.id, guide.step(2).id, 9))
        .map(it => (it.number, Text(it.words.instructions)))
      == [(2, "Open the config."), (1, two_things)]

    expect ann.walk().place == Place { position: 1, status: :ready } and ann.walk().step_count == 4
    ann.pass(1)
    expect ann.walk().place == Place { position: 2, status: :ready }
    ann.pass(1)
    expect guide.lamps() == [:green, :green, :green, :dark]

    copied =
      markup.document("Kestrel", guide.listed().map(it => (it.words.title, it.words.instructions)))
    expect not guide.preview(copied).has_changes
  })
}

test "a split can't begin at the first line, at a blank one, in code or outside the step" {
  play(() => {
    (guide, _, _) = configuring(with_code)
    for line in [Int.min_value(), -1, 0, 2, 3, 4, 5, 7, Int.max_value()] {
      expect guide.refusal(splitting(guide, line: line))
        == "The second part can't begin at that line."
    }

    guide.wren.send(splitting(guide, line: 6))
    guide.wren.send(splitting(guide, line: 1, title: "Build"))
    expect guide.listed()[1..4].map(it => Text(it.words.instructions))
      == ["Run this:", "```\nmake\n\nmake install\n```", "  Then wait."]
  })
}

test "both parts of a held step are held, and each hold is lifted separately" {
  play(() => {
    (guide, ann, _) = configuring()
    set_held(guide, 2, true)
    guide.wren.send(splitting(guide))
    expect [1, 2, 3, 4].map(number => guide.signal(number).is_held) == [false, true, true, false]
    set_held(guide, 2, false)
    ann.pass(1)
    expect ann.walk().place == Place { position: 2, status: :held }
  })
}

test "the second part's title is refused as any new step's is" {
  play(() => {
    (guide, ann, _) = configuring()
    expect guide.refusal(splitting(guide, title: "download"))
      == "Someone has already seen step 1, “Download”. Rewrite that step, or choose another title."
    expect guide.refusal(splitting(guide, title: " ")) == "Enter a title for the second part."
    expect guide.refusal(splitting(guide, title: "é".repeat(121)))
      == "Enter a title of up to 120 characters."

    ann.pass(2)
    expect guide.refusal(splitting(guide, title: "Configure")).contains("seen step 2, ")
    expect guide.refusal(splitting(guide, title: "Start")).contains("seen step 3, ")
    guide.wren.send(splitting(guide, title: "é".repeat(120)))
  })
}

test "a split is refused once its step is rewritten, even back to the same words, or taken out" {
  play(() => {
    (guide, _, _) = configuring()
    stale = splitting(guide)
    for instructions in ["Open it.\n\nSet it.", two_things] {
      rewrite_configure(guide, instructions)
      expect guide.refusal(stale).contains("has been rewritten since your screen showed it")
    }

    latest = splitting(guide)
    guide.take_out(2)
    expect guide.refusal(latest, kind: :not_found) == "That step has been taken out."
  })
}

test "a split goes by the step's place and hold as they are when it's saved" {
  play(() => {
    (guide, _, _) = configuring()
    call = splitting(guide)
    set_held(guide, 2, true)
    guide.wren.send(Server.steps.move(guide.id, guide.step(2).id, none))
    guide.wren.send(call)
    expect guide.titles() == ["Download", "Start", "Configure", "Choose a port"]
    expect guide.signal(4).is_held
  })
}

test "a guide of 99 steps can be split, and one of 100 can't" {
  step_count = each(99, 100)
  play(() => {
    (guide, _, _) = configuring()
    guide.wren.send(Server.steps.add_draft(guide.id, "# More\nDo it.\n".repeat(step_count - 3)))
    if step_count == 99 {
      guide.wren.send(splitting(guide))
      expect guide.titles().size == 100 and guide.titles()[2] == "Choose a port"
    } else {
      expect guide.refusal(splitting(guide))
        == "A guide can have up to 100 steps, and this one is full."
    }
  })
}

test "a tester and a stranger are refused a split just as if there were no such guide" {
  play(() => {
    (guide, ann, _) = configuring()
    before = guide.listed()
    nowhere = Server.split.save("no-such-guide", Seen.of(guide.step(2)), 2, "Choose a port")
    for outsider in [ann.client, joined("mal")] {
      (here, there) = (outsider.post_call(splitting(guide)), outsider.post_call(nowhere))
      expect here.status() == 404 and there.status() == 404
      expect here.body == there.body
    }

    expect guide.listed() == before
  })
}

test "nobody who had seen a step is fresh for either part, whether or not they logged it" {
  play(() => {
    (guide, ann, bo) = configuring("Open it.")
    (cy, di) = (guide.tester("cy"), guide.tester("di"))
    cy.pass(2)
    guide.set_removed("cy", true)
    rewrite_configure(guide, two_things)
    ann.pass(1)
    bo.pass(1)
    bo.open()
    expect guide.lamps() == [:green, :green, :dark]

    guide.wren.send(splitting(guide))
    guide.set_removed("cy", false)
    expect guide.signal(2).unspoiled == ["di"] and guide.signal(3).unspoiled == ["di"]
    expect bo.walk().open_step?.instructions == two_things
    bo.log(:worked)
    for tester in [ann, bo, cy] { tester.pass(1) }
    expect guide.lamps() == [:green, :dark, :blue, :dark]
    di.pass(3)
    expect guide.lamps() == [:green, :green, :green, :dark]
  })
}

test "readers carry over through a second split" {
  play(() => {
    (guide, ann, _) = configuring("One.\nTwo.\nThree.")
    ann.open()
    guide.wren.send(splitting(guide, line: 1, title: "Two"))
    guide.wren.send(splitting(guide, number: 3, line: 1, title: "Three"))
    expect [2, 3, 4, 5].map(number => guide.signal(number).unspoiled.join(" "))
      == ["bo", "bo", "bo", "ann bo"]
  })
}

test "a second part is also known to those who saw a step that its title matches" {
  play(() => {
    (guide, _, _) = configuring()
    guide.take_out(1)
    guide.wren.send(splitting(guide, number: 1, title: "Download"))
    expect guide.signal(1).unspoiled == ["ann", "bo"] and guide.signal(2).unspoiled == ["bo"]
  })
}

const download_then_start =
  "## Download\nHow to Download.\nThen wait.\n## Start\nHow to Start.\nThen wait."

// Ann has passed "Download".
fn with_two_lines_each() -> (TestGuide, Reader) {
  (guide, ann, _) = with_ann_and_bo([])
  guide.wren.send(Server.steps.add_draft(guide.id, download_then_start))
  ann.pass(1)
  (guide, ann)
}

test "a step can be split and then updated while the testing is closed" {
  play(() => {
    (guide, ann) = with_two_lines_each()
    guide.wren.send(Server.guides.set_closed(guide.id, true))
    guide.wren.send(splitting(guide, line: 1, title: "Wait"))
    draft = "## Download\nHow to Download.\nThen wait.\n## Start\nRun it.\n## Wait\nThen wait."
    guide.wren.send(applying(guide, draft))
    expect guide.titles() == ["Download", "Start", "Wait"] and guide.versions() == [1, 3, 1]
    expect guide.lamps() == [:green, :dark, :dark]

    guide.wren.send(Server.guides.set_closed(guide.id, false))
    expect ann.walk().place == Place { position: 1, status: :ready }
  })
}

test "a second part's title is matched without its number, and saved with it" {
  play(() => {
    (guide, _) = with_two_lines_each()
    expect guide.refusal(splitting(guide, line: 1, title: "3. download"))
      .contains("seen step 1, “Download”")
    guide.wren.send(splitting(guide, line: 1, title: "3. Wait"))
    expect guide.titles() == ["Download", "Start", "3. Wait"]
  })
}
