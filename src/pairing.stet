// Works out which of a revised draft's sections is which of the guide's steps.
import unicode
import ../share/markup
import ./outline
import ./records { Wording }

pub type Target = step(id: Text) | new | left_out

// What the writer has made of a section, which is given by its position in the draft.
pub data Choice { section: Size, target: Target }

// Drops each choice whose section or step isn't there, or is named by a later choice.
pub fn fitting(choices: [Choice], section_count: Size, step_ids: [Text]) -> List<Choice> {
  var kept = List<Choice>(), decided = Set<Size>(), free = Set.of(step_ids)
  for choice in reverse choices {
    if choice.section >= section_count or decided.has(choice.section) { continue }
    if choice.target is :step(id) {
      if not free.has(id) { continue }
      free.swap_remove(id)
    }

    decided.add(choice.section)
    kept.push(choice)
  }

  kept.reversed()
}

// Returns the section of each step that has one, by the step's id. `choices` come from `fitting`.
pub fn pair(sections: [Wording], steps: [(Text, Wording)], choices: [Choice]) -> Map<Text, Size> {
  section_keys = sections.map(keys_of)
  step_keys = steps.map(((id, wording)) => (copy id, keys_of(wording)))
  var pairs = Map<Text, Size>()
  play_rounds(edit pairs, section_keys, step_keys, Set())

  // The choices come second, so that each breaks only the pairs that it has to.
  decided = Set.of(choices.map(choice => choice.section))
  pairs.retain((_, section) => not decided.has(section))
  for choice in choices {
    if choice.target is :step(id) { pairs[id] = choice.section }
  }

  play_rounds(edit pairs, section_keys, step_keys, decided)
  pairs
}

// Whether a section leaves a step unchanged.
pub fn are_same(section: Wording, step: Wording) -> Bool {
  fits(:words, keys_of(section), keys_of(step))
}

type Round = words | title | instructions

fn play_rounds(
  edit pairs: Map<Text, Size>,
  sections: [Keys],
  steps: [(Text, Keys)],
  decided: Set<Size>,
) {
  for round in Round.all {
    paired = Set.of(pairs.values())
    for position, section in sections {
      if paired.has(position) or decided.has(position) { continue }
      if steps.first_where(((id, step)) => fits(round, section, step) and not pairs.has(id))
          is some((id, _)) {
        pairs[id] = position
      }
    }
  }
}

// The forms in which words are compared. Copying a guide out loses a little, and that's no change.
data Keys { title: Text, title_key: Text, instructions: Text, as_pasted: Text }

fn keys_of(wording: Wording) -> Keys {
  Keys {
    title: markup.one_line(wording.title),
    title_key: unicode.name_key(wording.title),
    instructions: unicode.trim(wording.instructions),
    as_pasted: unicode.trim(outline.as_pasted(wording.instructions)),
  }
}

fn fits(round: Round, section: Keys, step: Keys) -> Bool {
  match round {
    :words => section.title == step.title and have_same_instructions(section, step)
    :title => section.title_key == step.title_key
    :instructions => have_same_instructions(section, step)
  }
}

fn have_same_instructions(section: Keys, step: Keys) -> Bool {
  section.instructions == step.instructions or section.as_pasted == step.as_pasted
}
