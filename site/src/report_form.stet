// The form in which a tester says how a step went.
import calls { Seen }
import ../../src/records { Outcome }
import ../../src/walk { Turn }
import ./layout { TextBox }

table choice(outcome: Outcome) -> (Str, Str) {
  :worked  => ("It worked", "The words were enough.")
  :guessed => ("I took a guess", "I filled a gap myself.")
  :helped  => ("I needed outside help", "I searched, or asked someone.")
  :stopped => ("It stopped me", "I can't go on from here.")
}

pub view ReportForm(guide_id: Text, turn: Turn) {
  // allow(unchecked-edit): The form starts over at each turn, so it can't be sent for one unread.
  <form key={turn.step_id} on.submit={await Server.walk.log(guide_id, Seen.of(turn), form)}>
    <fieldset class="outcomes">
      <legend>
        if turn.entry_count == 0 { "How did it go?" } else { "How did it go this time?" }
      </legend>
      for outcome in Outcome.all {
        (label, hint) = choice(outcome)
        <label data-outcome={outcome.name}>
          <input type="radio" name="outcome" value={outcome.name} aria-label={label} required/>
          <span><b>{label}</b><small>{hint}</small></span>
        </label>
      }
    </fieldset>
    <TextBox
      label="What did you expect?"
      name="note"
      hint="Only the writer sees this. You can leave it blank if the step worked."
    />
    <footer><button class="primary">"Log it"</button></footer>
  </form>
}
