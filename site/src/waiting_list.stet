// The testers who are stopped or held, and what the writer can do for them.
import avatar { Avatar }
import widgets/dialog
import ../../src/board { Board, Signal }
import ../../src/testers { ListedTester }
import ../../src/traffic
import ./phrases

pub view WaitingList(guide_id: Text, board: Board) {
  live waiting = board.testers.filter(tester => tester.place.status is :stopped | :held)

  if not @waiting.is_empty() {
    <section class="panel">
      <h2 class="eyebrow">"At a standstill"</h2>
      <ul class="waiting">
        for tester in @waiting {
          signal = board.signals.get(tester.place.position) else continue
          <Waiter guide_id={guide_id} tester={tester} signal={signal}/>
        }
      </ul>
    </section>
  }
}

view Waiter(guide_id: Text, tester: ListedTester, signal: Signal) {
  <li>
    <Avatar name={tester.name} aria-hidden="true"/>
    <p>
      <b>{tester.name}</b>
      <span class="muted">
        {phrases.whereabouts(tester.place)}
        if not tester.is_waiting { ", with your rewrite to read" }
      </span>
    </p>
    <a class="button small" href="/guides/{guide_id}/steps/{signal.id}">
      "Open step {signal.number}"
    </a>
    if tester.place.status is :stopped {
      <button
        class="small"
        aria-label="Wave on {tester.name}"
        on.click={await wave_on(guide_id, tester, signal)}
      >
        "Wave on"
      </button>
    } else {
      <button class="small" on.click={await Server.traffic.set_held(guide_id, signal.id, false)}>
        "Lift the hold"
      </button>
    }
  </li>
}

fn wave_on(guide_id: Text, tester: ListedTester, signal: Signal) {
  question = "Let {tester.name} skip step {signal.number}?"
  detail = "They'll go on to the later steps without finishing this one. Its lamp won't change."
  if await dialog.confirm(question, detail: detail, accept: "Wave them on") {
    await Server.traffic.wave_on(guide_id, tester.id, signal.id)
  }
}
