// The steps whose current wording has caused the most trouble.
import ../../src/board { Signal }
import ../../src/trouble { Trouble }
import ./lamp { LampLight }

pub view TroubleSpots(guide_id: Text, signals: List<Signal>) {
  // The sort is stable, so a tie goes to the earlier step, which more readers will meet.
  live ranked = signals.filter(it => it.trouble_score > 0).sorted_by(it => -it.trouble_score)
  live worst = @ranked.first()?.trouble_score else 1

  <section class="panel">
    <header>
      <h2 class="eyebrow">"Trouble spots"</h2>
      <small class="muted">"On the current wording, a stop counts 5, help 3 and a guess 1."</small>
    </header>
    if @ranked.is_empty() {
      <p class="muted">"No current wording has troubled anyone."</p>
    }
    <ol class="spots">
      for signal in @ranked {
        <li data-lamp={signal.lamp.name}>
          <LampLight lamp={signal.lamp}/>
          <div>
            <a href="/guides/{guide_id}/steps/{signal.id}">"{signal.number}. {signal.title}"</a>
            <small class="muted">{describe(signal.trouble)}</small>
          </div>
          <span class="bar"><i style.width="{signal.trouble_score * 100 / @worst}%"></i></span>
          <span class="score">"{signal.trouble_score}"</span>
        </li>
      }
    </ol>
  </section>
}

fn describe(trouble: Trouble) -> Text {
  var parts = List<Text>()
  if trouble.stopped > 0 { parts.push("{trouble.stopped} stopped") }
  if trouble.helped > 0 { parts.push("{trouble.helped} needed help") }
  if trouble.guessed > 0 { parts.push("{trouble.guessed} guessed") }
  parts.join(", ")
}
