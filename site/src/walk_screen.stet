// What a tester sees: one step at a time, and their own log below it.
import icons { Icon }
import ../../src/journal { OwnLine }
import ../../src/walk { OpenStep, Walk }
import ./instructions { Instructions }
import ./layout { Narrow }
import ./own_log { OwnLog }
import ./report_form { ReportForm }

view WalkScreen(id: Text) at "/walk/{id}" in Narrow {
  live current = await Server.walk.current(id)
  live own = await Server.journal.own(id)
  live place = @current.place

  <title>"{@current.title} · Cold Read"</title>
  <hgroup><h1>{@current.title}</h1><p>"A draft by {@current.writer}"</p></hgroup>
  <Trail current={@current} own={@own}/>
  if not @current.briefing.is_blank() {
    <details class="briefing" open={@own.is_empty() and @current.open_step is none}>
      <summary>"Before you begin"</summary>
      <Instructions text={@current.briefing}/>
    </details>
  }
  if @current.is_closed {
    <div class="card between">
      <Icon name={icons.flag}/>
      <h2>"Testing is closed"</h2>
      <p>"{@current.writer} has all that they need for now. Thank you."</p>
    </div>
  } else if @current.open_step is some(step) {
    <StepCard guide_id={id} current={@current} step={step} key={step.turn.step_id}/>
  } else {
    <BetweenSteps guide_id={id} current={@current}/>
  }
  <OwnLog
    guide_id={id}
    own={@own}
    may_reread={@place.status is not :reading and not @current.is_closed}
  />
}

// A mark for each step, in the color of this tester's own last entry on it.
view Trail(current: Walk, own: List<OwnLine>) {
  <ol class="trail" aria-hidden="true">
    for position in 0..current.step_count {
      latest = own.first_where(it => it.line.number == position + 1)
      <li
        data-outcome={latest?.line.outcome.name}
        class.here={position == current.place.position}
      ></li>
    }
  </ol>
}

view StepCard(guide_id: Text, current: Walk, step: OpenStep) {
  live is_stopped = current.place.status is :stopped

  <article class="card stack step">
    <hgroup>
      <p class="eyebrow">"Step {current.place.position + 1} of {current.step_count}"</p>
      <h2 tabindex="-1" autofocus>{step.title}</h2>
    </hgroup>
    <Instructions text={step.instructions}/>
  </article>
  if @is_stopped and step.has_rewrite {
    <div class="notice" role="status">
      <p>"{current.writer} has rewritten this step since it stopped you."</p>
      <button class="primary" on.click={await Server.walk.open(guide_id, step.turn.step_id)}>
        "Read the rewrite"
      </button>
    </div>
  } else if @is_stopped {
    <p class="notice" role="status">
      "This step stopped you, and {current.writer} can see that. Wait here for a rewrite or to be waved on, or log another try."
    </p>
  } else if step.has_rewrite {
    <p class="notice" role="status">
      "{current.writer} has rewritten this step since you opened it. Log how it went with the words above."
    </p>
  }
  <ReportForm
    guide_id={guide_id}
    turn={step.turn}
    key="{step.turn.version} {step.turn.entry_count}"
  />
}

// The next step waits for a press, so that someone who leaves for the day hasn't spoiled it.
view BetweenSteps(guide_id: Text, current: Walk) {
  live number = current.place.position + 1

  <div class="card between">
    if current.step_count == 0 {
      <Icon name={icons.hourglass}/>
      <h2>"There are no steps yet"</h2>
      <p>"The first one will be offered here once {current.writer} has written it."</p>
    } else if current.step_id is none {
      <Icon name={icons.flag}/>
      <h2>"You've reached the end"</h2>
      <p>
        "Thank you. Please keep the answers to yourself, so that the others can still read it cold."
      </p>
    } else if current.place.status is :held {
      <Icon name={icons.hand}/>
      <h2>"Please wait before step {@number}"</h2>
      <p>"{current.writer} is working on it, and is saving your fresh eyes for the new wording."</p>
    } else if current.step_id is some(step_id) {
      <Icon name={icons.eye}/>
      <h2>"Step {@number} of {current.step_count} is next"</h2>
      <p>"You can only read it cold once, so open it when you have time to try it."</p>
      <button class="primary" autofocus on.click={await Server.walk.open(guide_id, step_id)}>
        "Show step {@number}"
      </button>
    }
  </div>
}
