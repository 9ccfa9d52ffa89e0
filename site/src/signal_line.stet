// The guide as a railway line, with a lamp for each step, and each tester above the one they're at.
import avatar { Avatar }
import icons { Icon }
import ../../src/board { Board, Signal }
import ../../src/testers { ListedTester }
import ./lamp { LampLight }
import ./phrases

pub view SignalLine(guide_id: Text, board: Board) {
  <ol class="line" aria-label="The guide's steps">
    for position, signal in board.signals {
      <li class="station" data-lamp={signal.lamp.name}>
        <Platform testers={testers_at(board, position)}/>
        <div class="track">
          if signal.is_held {
            <span class="hold" role="img" aria-label="Fresh readers are held here"></span>
          }
          <LampLight lamp={signal.lamp} is_large={true}/>
        </div>
        <Plate guide_id={guide_id} signal={signal}/>
      </li>
    }
    <li class="station end-of-line">
      <Platform testers={testers_at(board, board.signals.size)}/>
      <div class="track"><span class="buffer"><Icon name={icons.flag}/></span></div>
      <p class="eyebrow">"End"</p>
    </li>
  </ol>
}

fn testers_at(board: Board, position: Int) -> List<ListedTester> {
  board.testers.filter(tester => tester.place.position == position)
}

view Platform(testers: List<ListedTester>) {
  <div class="platform">
    for tester in testers {
      label = "{tester.name}: {phrases.whereabouts(tester.place)}"
      <span
        class="rider"
        data-status={tester.place.status.name}
        role="img"
        aria-label={label}
        data-tip={label}
      >
        <Avatar name={tester.name}/>
        <span class="name">{phrases.first_name(tester.name)}</span>
      </span>
    }
  </div>
}

view Plate(guide_id: Text, signal: Signal) {
  <div class="plate">
    <p class="eyebrow">"{signal.number}" <span class="version">" v{signal.version}"</span></p>
    <a href="/guides/{guide_id}/steps/{signal.id}"><span>{signal.title}</span></a>
    if signal.is_held { <p class="held" aria-hidden="true">"On hold"</p> }
    if signal.lamp is not :green {
      <p class="fresh" class.none-left={signal.unspoiled.is_empty()}>
        "{signal.unspoiled.size} fresh"
      </p>
    }
  </div>
}
