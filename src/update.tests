// Applying an update. Ann has passed every step, and Bo has opened none.
import calls { ExportCall }
import server/scenarios { kill, start }
import ./account { joined }
import ./guides
import ./journal
import ./main { play }
import ./pairing { choose }
import ./scenes { TestGuide, drafted, markdown, tested_by_ann, with_ann_and_bo }
import ./steps { Words }
import ./traffic

with scenarios

// Previews a draft now, and returns the call that its Apply would send.
pub fn applying(guide: TestGuide, draft: Str, choices: List<Choice> = []) -> ExportCall<()> {
  Server.update.apply(guide.id, draft, choices, guide.preview(draft, choices).stamp)
}

fn update(guide: TestGuide, draft: Str, choices: List<Choice> = []) {
  guide.wren.send(applying(guide, draft, choices))
}

fn log_titles(guide: TestGuide) -> List<Text> {
  guide.wren.send(Server.journal.latest(guide.id, false, 9)).lines.reversed().map(it => it.title)
}

pub const new_start =
  "## Download\nHow to Download.\n## Set the port\nHow to Set the port.\n## Start\nRun it."

test "an update adds, moves and rewrites, and clears only the rewritten lamp" {
  play(() => {
    (guide, ann, _) = tested_by_ann()
    details = guide.wren.send(Server.guides.details(guide.id))
    draft = markdown(["Download", "Check the sum", "Start"]) + "## Set the port\nUse 8080."
    update(guide, "# Osprey\n{draft}")
    kill()
    start([])
    expect guide.titles() == ["Download", "Check the sum", "Start", "Set the port"]
    expect guide.lamps() == [:green, :dark, :green, :dark] and guide.versions() == [1, 1, 1, 2]
    expect guide.wren.send(Server.journal.history(guide.id, guide.step(4).id, 9))
        .map(it => (Text(it.words.instructions), it.lines.map(line => line.tester)))
      == [("Use 8080.", []), ("How to Set the port.", ["ann"])]
    expect ann.walk().step_id == guide.step(2).id
    expect guide.wren.send(Server.guides.details(guide.id)) == details
  })
}

test "a renamed step keeps its hold and its readers, whether the writer or its text pairs it" {
  is_only_renamed = each(false, true)
  play(() => {
    (guide, _, _) = tested_by_ann()
    port = guide.step(2).id
    guide.wren.send(Server.traffic.set_held(guide.id, port, true))
    draft = markdown(["Download", "Choose a port", "Start"])
    if is_only_renamed {
      update(guide, draft.replace("How to Choose a port", "How to Set the port"))
    } else {
      update(guide, draft, [choose(1, :step(port))])
    }

    signal = guide.signal(2)
    expect (signal.id, signal.title, signal.version) == (port, "Choose a port", 2)
    expect signal.lamp is :dark and signal.is_held and signal.unspoiled == ["bo"]
  })
}

test "of two steps with one title, the one whose instructions are gone is taken out" {
  play(() => {
    guide = drafted([])
    (install, begin) = ("## On Linux\nInstall it.\n", "## On Linux\nStart it.\n")
    guide.wren.send(Server.steps.add_draft(guide.id, install + begin))
    guide.tester("ann").pass(2)
    second = guide.step(2)
    update(guide, begin)
    expect guide.step(1) == second and guide.lamps() == [:green] and guide.versions() == [1]
    expect log_titles(guide) == ["On Linux", "On Linux"]
  })
}

test "making a section new doesn't make its readers fresh" {
  play(() => {
    (guide, _, _) = tested_by_ann()
    draft = markdown(["Download", "Set the port", "Start"])
    both = [choose(3, :step(guide.step(2).id)), choose(1, :new)]
    call = applying(guide, draft + "## Choose a port\nUse 8080.", both)
    expect guide.refusal(call).contains("Someone has already seen step 2")

    update(guide, draft, [choose(1, :new)])
    expect guide.lamps() == [:green, :dark, :green] and guide.versions() == [1, 1, 1]
    expect guide.signal(2).unspoiled == ["bo"]
  })
}

test "a new order alone is a change, and the same draft again is none" {
  play(() => {
    (guide, _, _) = tested_by_ann()
    draft = markdown(["Start", "Download", "Set the port"])
    expect guide.preview(draft).has_changes
    update(guide, draft)
    expect guide.titles() == ["Start", "Download", "Set the port"]
    expect guide.lamps() == [:green, :green, :green] and not guide.preview(draft).has_changes
  })
}

test "progress on unchanged steps doesn't block an update" {
  play(() => {
    (guide, _, bo) = tested_by_ann()
    call = applying(guide, new_start)
    bo.pass(1)
    bo.attempt(:stopped)
    guide.wren.send(call)
    expect guide.versions() == [1, 1, 2]
  })
}

test "nothing is saved if the steps have changed since the preview" {
  change = each(0..5)
  play(() => {
    (guide, _, _) = tested_by_ann()
    call = applying(guide, new_start)
    match change {
      0 => guide.rewrite(1, "Fetch")
      1 => guide.wren.send(Server.steps.move(guide.id, guide.step(1).id, none))
      2 => guide.add("Check")
      3 => guide.take_out(1)
      else => guide.wren.send(call)
    }

    expect guide.refusal(call).contains("words or order have changed")
  })
}

test "nothing is saved if a rewritten or new step's fresh readers have changed" {
  (draft, change): (Text, Int) = each(
    (Text(new_start), 0),
    (Text(new_start), 1),
    (markdown(["Download", "Set the port", "Start", "Check"]), 1),
    (markdown(["Download", "Set the port", "Start", "Check"]), 2),
  )
  play(() => {
    (guide, _, bo) = tested_by_ann()
    bo.pass(2)
    call = applying(guide, draft)
    match change {
      0 => bo.open()
      1 => _ = guide.tester("cy")
      else => guide.set_removed("bo", true)
    }

    expect guide.refusal(call).contains("lamps or fresh readers")
  })
}

test "nothing is saved if a step would lose another lamp, or would now be warned about" {
  play(() => {
    guide = drafted(["Download", "Start"])
    ann = guide.tester("ann")
    replacing = applying(guide, markdown(["Fetch", "Start"]))
    ann.open()
    expect guide.refusal(replacing).contains("lamps or fresh readers")

    dropping = applying(guide, markdown(["Start"]))
    rewriting = applying(guide, "## Download\nGet it.\n" + markdown(["Start"]))
    ann.log(:worked)
    for call in [dropping, rewriting] {
      expect guide.refusal(call).contains("lamps or fresh readers")
    }
  })
}

test "opening an unchanged step has an update refused, if a new step has its title" {
  play(() => {
    guide = drafted(["Reboot"])
    ann = guide.tester("ann")
    call = applying(guide, markdown(["Reboot", "Reboot"]))
    ann.open()
    expect guide.refusal(call).contains("Someone has already seen step 1")
  })
}

test "one preview doesn't stand for another draft or other choices" {
  play(() => {
    guide = drafted(["Download", "Set the port", "Start"])
    stamp = guide.preview(new_start).stamp
    other_words = Server.update.apply(guide.id, new_start.replace("Run", "Stop"), [], stamp)
    other_choice = Server.update.apply(guide.id, new_start, [choose(0, :left_out)], stamp)
    for call in [other_words, other_choice] {
      expect guide.refusal(call).contains("since your preview")
    }
  })
}

test "neither a tester nor a stranger can apply an update" {
  play(() => {
    (guide, ann, _) = tested_by_ann()
    for other in [ann.client, joined("mal")] {
      expect other.send(applying(guide, new_start)) fails e and e.kind is :not_found
    }

    expect guide.versions() == [1, 1, 1]
  })
}

test "the limit of 100 steps is on the result" {
  play(() => {
    guide = drafted([])
    titles = List.filled_by(101, i => "Part {i}")
    (first, all, last) = (titles[..100], titles[..], titles[1..])
    draft_of = [first, all, last].map(some_titles => markdown(some_titles.map(it => it[..])))
    guide.wren.send(Server.steps.add_draft(guide.id, draft_of[0]))
    expect guide.preview(draft_of[1]).refusal?.contains("up to 100 steps") == true
    expect guide.refusal(applying(guide, draft_of[1])).contains("up to 100 steps")
    expect guide.preview(draft_of[1], [choose(0, :left_out)]).refusal is none
    update(guide, draft_of[2])
    expect guide.titles() == last
  })
}

test "each new section that can't be added is marked, and the first gives the refusal" {
  play(() => {
    (guide, _, _) = tested_by_ann(["Download", "Start"])
    draft = markdown(["Download", "Start", "7. start", "Check", "DOWNLOAD"])
    reason = "Someone has already seen step 2, “Start”. Rewrite that step, or choose another title."
    shown = guide.preview(draft)
    expect shown.sections[2..].map(it => it.fate) == [:new(none), :new(["ann", "bo"]), :new(none)]
    expect shown.refusal == reason and guide.refusal(applying(guide, draft)) == reason
    expect guide.lamps() == [:green, :green]
  })
}

test "only the new sections that are over the limit can't be added" {
  play(() => {
    (guide, _, _) = with_ann_and_bo([])
    saved = List.filled_by(99, i => markdown(["Part {i}"])).join("")
    guide.wren.send(Server.steps.add_draft(guide.id, saved))
    shown = guide.preview(saved + markdown(["Check", "Clean up"]))
    expect shown.sections[99..].map(it => it.fate) == [:new(["ann", "bo"]), :new(none)]
    expect shown.refusal
      == "A guide can have up to 100 steps. Take one out, or start a second guide."
  })
}

test "a preview can still be applied after a restart" {
  play(() => {
    (guide, ann, _) = with_ann_and_bo(["Download", "Start"])
    ann.pass(1)
    call = applying(guide, markdown(["Download", "Check", "Start"]))
    kill()
    start([])
    guide.wren.send(call)
    expect guide.versions() == [1, 1, 1] and guide.lamps() == [:green, :dark, :dark]
  })
}
