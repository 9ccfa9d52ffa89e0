import test_tabs { css, open_tab }
import server/scenarios { becomes_true }
import ./account { join_by_form, joined }
import ./main { play }
import ./scenes { drafted }
import ./walk
import ./journal
import ./board
import ./steps
import ./guides
import ./home

with scenarios, test_tabs

test "a colleague with no account follows the copied link, joins, and appears in the list" {
  play(() => {
    guide = drafted()
    desk = guide.wren.open_tab("/guides/{guide.id}/testers")
    desk.click("Copy link")
    expect desk.copied() is some(link) and link.ends_with("/join/{guide.code()}")

    tab = open_tab("/join/{guide.code()}", browser: "ann's")
    join_by_form(tab, "ann")
    expect tab.is_visible("wren is looking for fresh readers")
    expect tab.has_text(css("main"), "You'll follow 3 steps")
    tab.click("Join as a tester")
    expect becomes_true(2s, () => desk.texts(css(".roster b")) == ["ann"])
    expect desk.texts(css(".roster small")) == ["Step 1 is next"]

    tab.visit("/join/{guide.code()}")
    tab.click("Carry on testing")
    expect tab.address() == "/walk/{guide.id}"
  })
}

test "a writer can't test their own guide" {
  play(() => {
    guide = drafted()
    expect not guide.wren.open_tab("/join/{guide.code()}").is_visible("Join as a tester")
    expect guide.wren.send(Server.testers.join(guide.code())) fails e
      and e.message == "You wrote this guide, so you can't test it."
  })
}

test "a link that has been replaced stops working, and its testers stay" {
  play(() => {
    guide = drafted()
    (old_code, _) = (guide.code(), guide.tester("ann"))
    desk = guide.wren.open_tab("/guides/{guide.id}/testers")
    desk.click("Replace link")
    desk.click("Replace it")
    expect desk.value("Invitation link").ends_with(guide.code())
    expect joined("bo").send(Server.testers.join(old_code)) fails e
      and e.message.contains("Ask the guide's writer for a new one")
    expect desk.texts(css(".roster b")) == ["ann"]
  })
}

test "someone who is removed can't come back by the link, or by themselves" {
  play(() => {
    guide = drafted()
    ann = guide.tester("ann")
    desk = guide.wren.open_tab("/guides/{guide.id}/testers")
    desk.click("Remove ann")
    expect desk.texts(css(".roster small")) == ["Removed"]
    expect ann.client.send(Server.testers.join(guide.code())) fails e and e.kind is :forbidden
    expect ann.client.send(
      Server.testers.set_removed(guide.id, guide.tester_id("ann"), false)
    ) fails e and e.kind is :not_found

    desk.click("Bring back ann")
    expect ann.client.send(Server.testers.join(guide.code())) == guide.id
  })
}

test "a removed tester is sent none of their words or notes, until they're brought back" {
  play(() => {
    guide = drafted()
    (ann, id, step_id) = (guide.tester("ann"), copy guide.id, guide.step(1).id)
    ann.attempt(:guessed, "Which file?")
    guide.set_removed("ann", true)
    replies = [
      ann.client.post_call(Server.walk.current(id)),
      ann.client.post_call(Server.journal.own(id)),
      ann.client.post_call(Server.journal.latest(id, false, 9)),
      ann.client.post_call(Server.journal.history(id, step_id, 9)),
      ann.client.post_call(Server.board.of(id)),
      ann.client.post_call(Server.steps.list(id)),
      ann.client.post_call(Server.guides.details(id)),
      ann.client.post_call(Server.guides.heading(id)),
      ann.client.post_call(Server.testers.roster(id)),
      ann.client.post_call(Server.testers.invitation(guide.code())),
      ann.client.post_call(Server.home.tested()),
      ann.client.post_call(Server.home.written()),
    ]

    for reply in replies {
      expect not reply.contains("Unpack") and not reply.contains("Which file?")
    }

    expect guide.wren.send(Server.journal.latest(id, false, 9)).lines.map(it => it.note)
      == ["Which file?"]

    guide.set_removed("ann", false)
    own = ann.client.send(Server.journal.own(id))
    expect own.map(it => "{it.line.title}|{it.instructions}|{it.line.note}")
      == ["Unpack|How to Unpack.|Which file?"]
  })
}
