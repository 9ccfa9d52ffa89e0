// What an update does with a section of its draft. The server and the page both go by this.
import json { Json }
import ./lamp_colors { Lamp }

// `lamp` is the one that's lost, and `fresh` names those who could then turn it green. That's none
// for a step that can't be added.
pub type Fate =
  | unchanged(step_id: Text)
  | rewritten(step_id: Text, lamp: Lamp, fresh: List<Text>)
  | new(fresh: List<Text>?)
  | left_out

pub Fate is Json

// The step that its section is paired with.
pub fn Fate.step_id(self) -> Text? {
  match self {
    :unchanged(step_id) | :rewritten(step_id, _, _) => step_id
    :new(_) | :left_out => none
  }
}
