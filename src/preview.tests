// What the preview of an update says. Ann has passed every step, and Bo has opened none.
import server/scenarios
import ./account { joined }
import ./main { play }
import ./pairing { choose }
import ./scenes { drafted, markdown, tested_by_ann }

with scenarios

fn fates(shown: Preview) -> List<Fate> { shown.sections.map(section => section.fate) }

test "a preview gives each section's fate and cost, and changes nothing" {
  play(() => {
    (guide, _, _) = tested_by_ann()
    before = guide.wren.send(Server.board.of(guide.id))
    draft = markdown(["Download", "Check the sum", "Start"]) + "## Set the port\nUse 8080."
    shown = guide.preview(draft)
    expect fates(shown) == [
      :unchanged(guide.step(1).id),
      :new(["ann", "bo"]),
      :unchanged(guide.step(3).id),
      :rewritten(guide.step(2).id, :green, ["bo"]),
    ]
    expect shown.taken_out.is_empty() and not shown.may_hide_renaming and shown.refusal is none
    expect guide.wren.send(Server.board.of(guide.id)) == before
  })
}

test "it warns of a renaming only while a step is added and a seen one is taken out" {
  play(() => {
    (guide, _, _) = tested_by_ann()
    (draft, port) = (markdown(["Download", "Choose a port", "Start"]), guide.step(2).id)
    shown = guide.preview(draft)
    expect shown.may_hide_renaming and shown.taken_out == [TakenOut { step_id: port, lamp: :green }]
    expect not guide.preview(draft, [choose(1, :step(port))]).may_hide_renaming
    expect not guide.preview(draft, [choose(1, :left_out)]).may_hide_renaming

    guide.add("Unseen")
    expect not guide.preview(markdown([
      "Download", "Set the port", "Start", "Other",
    ])).may_hide_renaming

    // Ann is removed, and never opens the second "Start", but she knows it.
    guide.take_out(3)
    guide.add("Start")
    guide.set_removed("ann", true)
    expect guide.preview(markdown([
      "Download", "Set the port", "Unseen", "Other",
    ])).may_hide_renaming
  })
}

test "a new step gets the readers of one that's taken out, and is refused if that one stays" {
  play(() => {
    (guide, _, _) = tested_by_ann()
    draft = markdown(["Download", "Set the port", "Start", "Choose a port"])
    shown = guide.preview(draft, [choose(1, :new)])
    expect fates(shown)[1] == :new(["bo"]) and shown.refusal is none

    refused = guide.preview(draft, [choose(1, :new), choose(3, :step(guide.step(2).id))])
    expect fates(refused)[1] == :new(none)
    expect refused.refusal?.contains("step 2, “Choose a port”, which was once “Set the port”")
      == true
  })
}

test "a title that the update gives to a seen step can't also be a new step's" {
  play(() => {
    (guide, _, _) = tested_by_ann()
    draft = markdown(["Download", "Set the port", "Launch"]) + "## Launch\nHow to Start."
    expect guide.preview(draft).refusal?.contains("step 3, “Launch”") == true
  })
}

test "a draft is refused as it is when it's pasted" {
  play(() => {
    expect drafted().preview("## Install\nRun it.\n## Reboot") fails e
      and e.message.contains("“Reboot” has no text")
  })
}

test "a tester and a stranger get no preview" {
  play(() => {
    (guide, ann, _) = tested_by_ann()
    for other in [ann.client, joined("mal")] {
      expect other.send(Server.preview.of(guide.id, markdown(["Download"]), [])) fails e
        and e.kind is :not_found
    }
  })
}
