// One step, for its writer: every wording that it has had, each with the entries made on it.
import icons { Icon }
import ../../share/cuts
import ../../src/board { Signal }
import ../../src/journal { Version }
import ../../src/steps { ListedStep }
import ../../src/traffic
import ./changed_words { ChangedWords }
import ./desk { Desk }
import ./instructions { Instructions }
import ./lamp { LampLight }
import ./live_log { LogLine }
import ./people_chips { Chips }
import ./rewrite_form { RewriteForm }
import ./split_form { SplitForm }

type Mode = reading | rewriting | splitting

view StepScreen(
  id: Text,
  step_id: Text,
  edit entries: Size = live_log.lines_at_once,
) at "/guides/{id}/steps/{step_id}" in Desk {
  live versions = await Server.journal.history(id, step_id, @entries)
  live current = await Server.board.of(id)
  live signal = @current.signals.first_where(it => it.id == step_id)
  var mode = Mode.reading

  <main class="workbench">
    <div class="stack">
      // The key is the position, so that a rewrite from another tab doesn't close the form.
      for i, version in @versions key i {
        <article class="panel version" class.earlier={i > 0}>
          <header>
            <p class="eyebrow">
              "Version {version.number}" if i == 0 and @signal is not none { " · current" }
            </p>
            if i == 0 and @signal is not none and @mode is :reading {
              <Buttons instructions={version.words.instructions} on.choose={@mode = value}/>
            }
          </header>
          if i == 0 and @mode is :rewriting and @signal is some(signal) {
            <RewriteForm
              guide_id={id}
              signal={signal}
              words={version.words}
              on.close={@mode = :reading}
            />
          } else if i == 0 and @mode is :splitting {
            <SplitForm
              guide_id={id}
              step={ListedStep { id: step_id, version: version.number, words: version.words }}
              signal={@signal}
              on.close={@mode = :reading}
            />
          } else {
            <h2>{version.words.title}</h2>
            <Instructions text={version.words.instructions}/>
          }
          if @versions.get(i + 1) is some(earlier) { <Changes earlier={earlier} later={version}/> }
          <Entries version={version} count={edit @entries}/>
        </article>
      }
    </div>
    if @signal is some(signal) {
      <Standing guide_id={id} signal={signal} step_count={@current.signals.size}/>
    } else {
      <p class="notice">"This step has been taken out of the guide."</p>
    }
  </main>
}

view Buttons(instructions: Text, on.choose: Mode) {
  <div class="row">
    if cuts.earliest(instructions) is none {
      <small class="muted">"This step can't be split."</small>
    } else {
      <button on.click={on.choose(:splitting)}><Icon name={icons.scissors}/>"Split"</button>
    }
    <button class="primary" on.click={on.choose(:rewriting)}>
      <Icon name={icons.pencil}/>"Rewrite"
    </button>
  </div>
}

view Changes(earlier: Version, later: Version) {
  <details>
    <summary>"What changed from version {earlier.number}"</summary>
    <ChangedWords before={earlier.words} after={later.words}/>
  </details>
}

view Entries(version: Version, edit count: Size) {
  if version.has_more {
    <div>
      <button class="small" on.click={@count += live_log.lines_at_once}>
        "Show older entries"
      </button>
    </div>
  }
  if version.lines.is_empty() and not version.has_more {
    <p class="muted entries">"Nobody has logged this wording."</p>
  } else {
    <ol class="log entries">
      for line in version.lines { <LogLine line={line}></LogLine> }
    </ol>
  }
}

view Standing(guide_id: Text, signal: Signal, step_count: Int) {
  live pending = Server.traffic.set_held.pending_for(guide_id)
  live is_held = if @pending is some(call) and call.step_id == signal.id {
    call.is_held
  } else {
    signal.is_held
  }

  <aside class="panel standing">
    <header>
      <LampLight lamp={signal.lamp} is_large={true}/>
      <div>
        <p class="eyebrow">"Step {signal.number} of {step_count}"</p>
        <h2>{lamp.meaning(signal.lamp)}</h2>
      </div>
    </header>
    if signal.lamp is :green {
      <h3>"Passed by"</h3>
      <Chips names={signal.passed_by} class="passed"/>
    }
    <h3>"Still unspoiled"</h3>
    <Chips names={signal.unspoiled} class="unspoiled"/>
    <div class="holding">
      <label>
        <input
          type="checkbox"
          role="switch"
          checked={@is_held}
          on.change={Server.traffic.set_held(guide_id, signal.id, checked)}
        />
        "Hold fresh readers here"
      </label>
      <small class="muted">
        "Anyone who hasn't opened this step waits before it, so you can rewrite it without spending them."
      </small>
    </div>
  </aside>
}
