// Works out which of a revised draft's sections is which of the guide's steps. It does that in
// three rounds: by the same words, by the same title, and by the same instructions.
import unicode
import ../share/titles
import ./outline { Pasted }
import ./records { Wording }

pub type Target = step(id: Text) | new | left_out

// What the writer has made of a section, which is given by its position in the draft.
pub data Choice { section: Size, target: Target }

// Drops each choice whose section or step isn't there, or is named by a later choice.
pub fn fitting(choices: [Choice], section_count: Size, step_ids: [Text]) -> List<Choice> {
  var kept = List<Choice>(), decided = Set<Size>(), free = Set.of(step_ids)
  for choice in reverse choices {
    if choice.section >= section_count or decided.has(choice.section) { continue }
    if choice.target is :step(id) {
      if not free.has(id) { continue }
      free.swap_remove(id)
    }

    decided.add(choice.section)
    kept.push(choice)
  }

  kept.reversed()
}

pub type Pairing = paired(step_id: Text, is_unchanged: Bool) | new | left_out

pub fn Pairing.step_id(self) -> Text? {
  :paired(step_id, _) = self else return none
  step_id
}

// Returns each section's pairing. `steps` have their ids, and `choices` come from `fitting`.
pub fn pair(sections: [Pasted], steps: [(Text, Wording)], choices: [Choice]) -> List<Pairing> {
  claim if succeeds { result.size == sections.size }

  // No step is given to two sections.
  claim if succeeds {
    every i, one in result {
      every j, other in result {
        i == j or one.step_id() is none or one.step_id() != other.step_id()
      }
    }
  }

  sides = Sides {
    sections: sections.map(keys_of_section),
    steps: steps.map(((id, wording)) => (copy id, keys_of(wording))),
  }

  pairs = sides.pairs(choices)
  var pairings = List.filled(sections.size, Pairing.new)
  for choice in choices {
    if choice.target is :left_out { pairings[choice.section] = :left_out }
  }

  for (id, step) in sides.steps {
    invariant every i, it in pairings {
      if it.step_id() is some(paired) { pairs.get(paired) == i }
    }

    position = pairs.get(id) else continue
    section = sides.sections[position]
    is_unchanged = is_same_with_number(section, step) or is_same_without_number(section, step)
    pairings[position] = :paired(id, is_unchanged)
  }

  pairings
}

// ## The rounds

data Sides { sections: List<SectionKeys>, steps: List<(Text, Keys)> }

// The position of each paired step's section, by the step's id.
type Pairs = Map<Text, Size>

// Whether the first round prefers a step whose title has the heading's number.
type Numbers = counted | ignored

fn Sides.pairs(self, choices: [Choice]) -> Pairs {
  var (pairs, numbers) = @best_first_round()
  @play_later_rounds(edit pairs, Set())

  // The choices come second, so that each breaks only the pairs that it has to.
  decided = Set.of(choices.map(choice => choice.section))
  pairs.retain((_, section) => not decided.has(section))
  for choice in choices {
    if choice.target is :step(id) { pairs[id] = choice.section }
  }

  @play_first_round(edit pairs, decided, numbers)
  @play_later_rounds(edit pairs, decided)
  pairs
}

// "1. Start" is usually meant for a step of just that title. But in the guide's own copy it's meant
// for one called "Start", so numbers are ignored if that leaves more steps unchanged.
fn Sides.best_first_round(self) -> (Pairs, Numbers) {
  var ignoring = Pairs(), counting = Pairs()
  @play_first_round(edit ignoring, Set(), :ignored)

  // If no number fits a step, counting them would only take longer.
  if not @sections.any(section => @steps.any(((_, step)) => is_same_with_number(section, step))) {
    return (ignoring, :ignored)
  }

  @play_first_round(edit counting, Set(), :counted)
  if ignoring.size > counting.size { (ignoring, :ignored) } else { (counting, :counted) }
}

fn Sides.play_first_round(self, edit pairs: Pairs, decided: Set<Size>, numbers: Numbers) {
  if numbers is :counted { @pair_where(edit pairs, decided, is_same_with_number) }
  @pair_where(edit pairs, decided, is_same_without_number)
}

fn Sides.play_later_rounds(self, edit pairs: Pairs, decided: Set<Size>) {
  @pair_where(edit pairs, decided, have_same_title)
  @pair_where(edit pairs, decided, have_same_instructions)
}

// Each section that has no step and isn't `decided` takes the earliest unpaired step that fits.
fn Sides.pair_where(
  self,
  edit pairs: Pairs,
  decided: Set<Size>,
  fits: fn(SectionKeys, Keys) -> Bool,
) {
  paired = Set.of(pairs.values())
  for position, section in @sections {
    if paired.has(position) or decided.has(position) { continue }
    if @steps.first_where(((id, step)) => fits(section, step) and not pairs.has(id))
        is some((id, _)) {
      pairs[id] = position
    }
  }
}

// ## What the rounds compare

// The forms in which words are compared. Copying a guide out loses a little, and that's no change.
data Keys { title: Text, title_key: Text, instructions: Text, as_pasted: Text }

// `numbered_title` is the heading, if that has a number which the title has lost.
data SectionKeys { keys: Keys, numbered_title: Text? }

fn keys_of(wording: Wording) -> Keys {
  Keys {
    title: titles.one_line(wording.title),
    title_key: titles.title_key(wording.title),
    instructions: unicode.trim(wording.instructions),
    as_pasted: unicode.trim(outline.as_pasted(wording.instructions)),
  }
}

fn keys_of_section(section: Pasted) -> SectionKeys {
  is_numbered = section.heading != section.wording.title
  SectionKeys {
    keys: keys_of(section.wording),
    numbered_title: if is_numbered { titles.one_line(section.heading) } else { none },
  }
}

fn is_same_with_number(section: SectionKeys, step: Keys) -> Bool {
  section.numbered_title == step.title and have_same_instructions(section, step)
}

fn is_same_without_number(section: SectionKeys, step: Keys) -> Bool {
  section.keys.title == step.title and have_same_instructions(section, step)
}

fn have_same_title(section: SectionKeys, step: Keys) -> Bool {
  section.keys.title_key == step.title_key
}

fn have_same_instructions(section: SectionKeys, step: Keys) -> Bool {
  section.keys.instructions == step.instructions or section.keys.as_pasted == step.as_pasted
}
