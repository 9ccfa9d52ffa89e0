// The words that several screens use for the same thing.
import ../../src/progress { Place }

pub fn whereabouts(place: Place) -> Text {
  number = place.position + 1
  match place.status {
    :ready => "Step {number} is next"
    :held => "Held before step {number}"
    :reading => "Reading step {number}"
    :stopped => "Stopped at step {number}"
    :finished => if place.position == 0 { "Waiting for the first step" } else { "Finished" }
  }
}
