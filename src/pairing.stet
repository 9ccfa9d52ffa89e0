// Works out which of a revised draft's sections is which of the guide's steps.
import unicode
import ../share/titles
import ./outline { Pasted }
import ./records { Wording }

pub type Target = step(id: Text) | new | left_out

// What the writer has made of a section, which is given by its position in the draft.
pub data Choice { section: Size, target: Target }

// Drops each choice whose section or step isn't there, or is named by a later choice.
pub fn fitting(choices: [Choice], section_count: Size, step_ids: [Text]) -> List<Choice> {
  var kept = List<Choice>(), decided = Set<Size>(), free = Set.of(step_ids)
  for choice in reverse choices {
    if choice.section >= section_count or decided.has(choice.section) { continue }
    if choice.target is :step(id) {
      if not free.has(id) { continue }
      free.swap_remove(id)
    }

    decided.add(choice.section)
    kept.push(choice)
  }

  kept.reversed()
}

// Returns the section of each step that has one, by the step's id. `choices` come from `fitting`.
pub fn pair(sections: [Pasted], steps: [(Text, Wording)], choices: [Choice]) -> Map<Text, Size> {
  section_keys = sections.map(keys_of_section)
  step_keys = steps.map(((id, wording)) => (copy id, keys_of(wording)))
  rounds = rounds_for(section_keys, step_keys)
  var pairs = Map<Text, Size>()
  play_rounds(edit pairs, rounds, section_keys, step_keys, Set())

  // The choices come second, so that each breaks only the pairs that it has to.
  decided = Set.of(choices.map(choice => choice.section))
  pairs.retain((_, section) => not decided.has(section))
  for choice in choices {
    if choice.target is :step(id) { pairs[id] = choice.section }
  }

  play_rounds(edit pairs, rounds, section_keys, step_keys, decided)
  pairs
}

// Whether a section leaves a step unchanged.
pub fn are_same(section: Pasted, step: Wording) -> Bool {
  (section_keys, step_keys) = (keys_of_section(section), keys_of(step))
  fits(:heading, section_keys, step_keys) or fits(:words, section_keys, step_keys)
}

// The first two are both by the same words, with the heading's number and then without it.
type Round = heading | words | title | instructions

// "1. Start" is usually meant for a step of just that title. But in the guide's own copy it's meant
// for one called "Start", so numbers are ignored if that leaves more steps unchanged.
fn rounds_for(sections: [Keys], steps: [(Text, Keys)]) -> List<Round> {
  others = Round.all.filter(round => round is not :heading)
  var with_numbers = Map<Text, Size>(), without = Map<Text, Size>()
  play_rounds(edit with_numbers, [:heading], sections, steps, Set())
  if with_numbers.is_empty() { return others }
  play_rounds(edit with_numbers, [:words], sections, steps, Set())
  play_rounds(edit without, [:words], sections, steps, Set())
  if without.size > with_numbers.size { others } else { Round.all }
}

fn play_rounds(
  edit pairs: Map<Text, Size>,
  rounds: [Round],
  sections: [Keys],
  steps: [(Text, Keys)],
  decided: Set<Size>,
) {
  for round in rounds {
    paired = Set.of(pairs.values())
    for position, section in sections {
      if paired.has(position) or decided.has(position) { continue }
      if steps.first_where(((id, step)) => fits(round, section, step) and not pairs.has(id))
          is some((id, _)) {
        pairs[id] = position
      }
    }
  }
}

// The forms in which words are compared. Copying a guide out loses a little, and that's no change.
// `heading` is none unless it has a number that the title has lost.
data Keys { heading: Text?, title: Text, title_key: Text, instructions: Text, as_pasted: Text }

fn keys_of_section(section: Pasted) -> Keys {
  is_numbered = section.heading != section.wording.title
  Keys {
    ..keys_of(section.wording),
    heading: if is_numbered { titles.one_line(section.heading) } else { none },
  }
}

fn keys_of(wording: Wording) -> Keys {
  Keys {
    heading: none,
    title: titles.one_line(wording.title),
    title_key: titles.title_key(wording.title),
    instructions: unicode.trim(wording.instructions),
    as_pasted: unicode.trim(outline.as_pasted(wording.instructions)),
  }
}

fn fits(round: Round, section: Keys, step: Keys) -> Bool {
  match round {
    :heading => section.heading == step.title and have_same_instructions(section, step)
    :words => section.title == step.title and have_same_instructions(section, step)
    :title => section.title_key == step.title_key
    :instructions => have_same_instructions(section, step)
  }
}

fn have_same_instructions(section: Keys, step: Keys) -> Bool {
  section.instructions == step.instructions or section.as_pasted == step.as_pasted
}
