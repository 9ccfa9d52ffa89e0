import test_tabs { css }
import server/scenarios { becomes_true, wait }
import ./main { play }
import ./scenes { drafted }

with scenarios, test_tabs

test "a hold saves a fresh reader for the rewrite" {
  play(() => {
    guide = drafted()
    ann = guide.tester("ann")
    ann.pass(1)
    tab = ann.client.open_tab("/walk/{guide.id}")
    desk = guide.wren.open_tab("/guides/{guide.id}/steps/{guide.step(2).id}")
    desk.click("Hold fresh readers here")
    expect becomes_true(2s, () => tab.is_visible("Please wait before step 2"))
    expect ann.open() fails e and e.message == "The writer is holding this step for now."

    guide.rewrite(2, "Set it up")
    desk.click("Control room")
    expect desk.texts(css(".waiting .muted")) == ["Held before step 2"]
    expect desk.count(css(".hold")) == 1 and desk.count(css(".station:nth-child(2) .hold")) == 1
    wait(1s)
    desk.click("Lift the hold")
    ann.pass(1)
    expect guide.lamps() == [:green, :green, :dark]
  })
}

test "a stopped tester goes on when the writer waves them on, and the lamp stays red" {
  play(() => {
    guide = drafted()
    ann = guide.tester("ann")
    ann.attempt(:stopped)
    desk = guide.wren.open_tab("/guides/{guide.id}")
    expect desk.texts(css(".waiting .muted")) == ["Stopped at step 1"]
    desk.click("Wave on ann")
    desk.click("Wave them on")
    expect not desk.is_visible("At a standstill") and guide.signal(1).lamp is :red
    ann.open()
    expect ann.walk().open_step?.title == "Configure"
  })
}

test "a stopped tester isn't waiting for the writer once there's a rewrite to read" {
  play(() => {
    guide = drafted()
    guide.tester("ann").attempt(:stopped)
    guide.rewrite(1, "Unzip")
    desk = guide.wren.open_tab("/guides/{guide.id}")
    expect desk.texts(css(".waiting .muted")) == ["Stopped at step 1, with your rewrite to read"]
    desk.visit("/")
    expect not desk.screen().contains("waiting for you")
  })
}

test "a tester can't wave themselves on or lift a hold, and only the stopped can be waved on" {
  play(() => {
    guide = drafted()
    ann = guide.tester("ann")
    waving = Server.traffic.wave_on(guide.id, guide.tester_id("ann"), guide.step(1).id)
    ann.open()
    expect guide.wren.send(waving) fails e and e.message == "They aren't stopped at that step now."
    ann.log(:stopped, "There's no archive.")
    expect ann.client.send(waving) fails e and e.kind is :not_found
    expect ann.client.send(Server.traffic.set_held(guide.id, guide.step(1).id, false)) fails e
      and e.kind is :not_found
  })
}
