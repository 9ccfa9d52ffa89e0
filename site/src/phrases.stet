// The words that several screens use for the same thing.
import ../../share/lamp_colors { Lamp }
import ../../src/journal { Line }
import ../../src/progress { Place }
import ../../src/records { Outcome }

pub fn whereabouts(place: Place) -> Text {
  number = place.position + 1
  match place.status {
    :ready => "Step {number} is next"
    :held => "Held before step {number}"
    :reading => "Reading step {number}"
    :stopped => "Stopped at step {number}"
    :finished => if place.position == 0 { "Waiting for the first step" } else { "Finished" }
  }
}

pub table outcome(logged: Outcome) -> Str {
  :worked  => "worked"
  :guessed => "took a guess"
  :helped  => "needed help"
  :stopped => "stopped"
}

// Begins the notice of what a step's next version will cost.
pub table lamp_cleared(lamp: Lamp) -> Str {
  :green => "This will put out a green lamp. "
  :dark  => ""
  else   => "This will clear the step's lamp. "
}

pub fn step_name(line: Line) -> Text {
  if line.number is some(number) { "{number}. {line.title}" } else { "{line.title} (taken out)" }
}

pub fn first_name(name: Str) -> Text { Text(name.trim().cut(' ').0) }

pub const code_hint = "Put `backticks` around a name, and a line of ``` above and below a command."
