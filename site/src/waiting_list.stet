// The testers who can't go on until the writer does something.
import avatar { Avatar }
import ../../src/board { Board, Signal }
import ../../src/testers { ListedTester }
import ../../src/traffic
import ./phrases

pub view WaitingList(guide_id: Text, board: Board) {
  live waiting = board.testers.filter(tester => tester.place.status is :stopped | :held)

  if not @waiting.is_empty() {
    <section class="panel">
      <h2 class="eyebrow">"Waiting for you"</h2>
      <ul class="waiting">
        for tester in @waiting {
          signal = board.signals.get(tester.place.position) else continue
          <Waiter guide_id={guide_id} tester={tester} signal={signal}/>
        }
      </ul>
    </section>
  }
}

view Waiter(guide_id: Text, tester: ListedTester, signal: Signal) {
  <li>
    <Avatar name={tester.name} aria-hidden="true"/>
    <p><b>{tester.name}</b><span class="muted">{phrases.whereabouts(tester.place)}</span></p>
    <a class="button small" href="/guides/{guide_id}/steps/{signal.id}">
      "Open step {signal.number}"
    </a>
    if tester.place.status is :stopped {
      <button
        class="small"
        aria-label="Wave on {tester.name}"
        data-tip="Let them skip this step. Its lamp won't change."
        on.click={await Server.traffic.wave_on(guide_id, tester.id, signal.id)}
      >
        "Wave on"
      </button>
    } else {
      <button class="small" on.click={await Server.traffic.set_held(guide_id, signal.id, false)}>
        "Lift the hold"
      </button>
    }
  </li>
}
