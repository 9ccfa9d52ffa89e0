// The pickers that pair an update's sections with steps, and all that they remember.
//
// The arrow keys pick each option that they pass. So a pairing is only settled when its picker is
// left, and until then each pick takes the place of the one before.
import ../../share/fates { Fate }
import ../../src/pairing { Choice, Target }
import ../../src/preview { Preview }

// `is_first` is false for a pick that takes the place of the one before.
data Pick { choice: Choice, is_first: Bool }

// Picks are sent one at a time, so on a slow network the preview can be several behind.
pub type Picks {
  unsettled_section: Size? = none,  // The one whose picker has been changed, and not yet left.
  waiting: List<Pick> = [],         // Those that have had no reply, with the oldest first.
  settled: Preview? = none,         // The preview from before the last first pick that was sent.
}

pub fn Picks.new() -> Picks { Picks {} }

fn Picks.add(edit self, choice: Choice) {
  @waiting.push(Pick { choice, is_first: @unsettled_section != choice.section })
  @unsettled_section = choice.section
}

pub fn Picks.settle(edit self) { @unsettled_section = none }

// Returns the choices to preview for the oldest pick. `shown` has had all the picks before it.
pub fn Picks.begin_oldest(edit self, shown: Preview) -> List<Choice> {
  Pick { choice, is_first } = @waiting[0]
  if is_first { @settled = shown }
  before = @settled else panic("a picker's first pick sets it")
  is_put_back = choice.target == target_of(before.sections[choice.section].fate)
  if is_put_back { before.choices } else { before.choices + [choice] }
}

// Call this once its preview has come, or has failed.
pub fn Picks.end_oldest(edit self) { _ = @waiting.remove(0) }

// A picker shows a pick that's waiting, so that the next key goes on from there.
fn Picks.target(self, shown: Preview, section: Size) -> Target {
  @waiting.last_where(it => it.choice.section == section)?.choice.target
    else target_of(shown.sections[section].fate)
}

fn target_of(fate: Fate) -> Target {
  if fate.step_id() is some(step_id) { return :step(step_id) }
  if fate is :left_out { :left_out } else { :new }
}

// It adds each pick to `picks`, and then calls `on.pick` to have that sent.
pub view Picker(shown: Preview, section: Size, edit picks: Picks, on.pick) {
  fn pick(option: Text) {
    @picks.add(Choice { section, target: target_named(option) })
    on.pick()
  }

  <select
    value={option_for(@picks.target(shown, section))}
    aria-label="Pairing of section {section + 1}, {shown.sections[section].words.title}"
    on.change={pick(value)}
    on.blur={@picks.settle()}
  >
    <option value="new">"Make it a new step"</option>
    <option value="left_out">"Leave it out"</option>
    for position, step in shown.steps {
      <option value={step.id}>"Pair with {position + 1}. {step.words.title}"</option>
    }
  </select>
}

table option_for(target: Target) -> Text {
  :new           => "new"
  :left_out      => "left_out"
  :step(step_id) => step_id
}

table target_named(option: Text) -> Target {
  "new"      => :new
  "left_out" => :left_out
  else       => :step(option)
}
