// What updating a guide from its revised draft would do.
import calls { CallError }
import codec
import json { Json }
import sha256
import server/backend { User }
import ../share/titles { title_key }
import ./access
import ./board { Board }
import ./drafting
import ./lamps { Lamp }
import ./matching { PastTitle }
import ./meaning { is_in_guide, is_let_in, lamp_of }
import ./outline
import ./pairing { Choice }
import ./state { State }
import ./steps { ListedStep, Words }

// What becomes of a section. `lamp` is the one that's lost, and `fresh` names those who could then
// turn it green. That's none for a step that can't be added.
pub type Fate =
  | unchanged(step_id: Text)
  | rewritten(step_id: Text, lamp: Lamp, fresh: List<Text>)
  | new(fresh: List<Text>?)
  | left_out

pub data Section { words: Words, fate: Fate }
pub data TakenOut { step_id: Text, lamp: Lamp }

Fate is Json
Section is Json
TakenOut is Json

// Hashes of what a preview shows, which Apply sends back. With the draft, the preview itself could
// be too large for a request.
pub data Stamp { steps: Text, effects: Text }

// It says nothing of testers' progress on a step that's unchanged.
pub data Preview {
  steps: List<ListedStep>,  // The guide as it stands.
  sections: List<Section>,
  taken_out: List<TakenOut>,
  choices: List<Choice>,  // Those that still fit.
  may_hide_renaming: Bool,
  refusal: Text?,
  has_changes: Bool,
  stamp: Stamp,
}

export query of(user: User, db: State, id: Text, draft: Text, choices: List<Choice>) -> Preview {
  claim if succeeds { db.guides.row(id)?.writer == user.id }
  claim if succeeds { are_paired_in(db, id, result.sections) }

  // No step is lost without the writer being told, along with its lamp.
  claim if succeeds {
    db.guides.row(id) is some(guide) and every step_id in guide.order {
      result.sections.any(section => section.step_id() == step_id)
        != result.taken_out.any(it => it.step_id == step_id)
    }
  }

  claim if succeeds {
    every it in result.taken_out { it.lamp == lamp_of(db, id, it.step_id) }
  }

  _ = access.written_guide(db, user, id)
  listed = steps.list(user, db, id)
  current = board.of(user, db, id)
  pasted = outline.pasted_in(draft, saved: listed.map(step => step.words.instructions))
  kept = pairing.fitting(choices, pasted.size, listed.map(step => step.id))
  pairings = pairing.pair(pasted, listed.map(step => (step.id, step.words.to_wording())), kept)
  var sections = List.filled_by(pasted.size, i => {
    words = Words.of(pasted[i].wording)
    match pairings[i] {
      :paired(step_id, is_unchanged) =>
        paired_section(words, step_id, is_unchanged, listed, current)
      :new => Section { words, fate: :new(none) }
      :left_out => Section { words, fate: :left_out }
    }
  })

  staying = Set.of(sections.filter_map(section => section.step_id()))
  taken_out = current.signals
    .filter(signal => not staying.has(signal.id))
    .map(signal => TakenOut { step_id: signal.id, lamp: signal.lamp })

  refusal = try_adding(db, user, id, current, edit sections, taken_out)
  may_hide_renaming = sections.any(section => section.fate is :new(_))
    and taken_out.any(it => not matching.readers_of(db, id, it.step_id).is_empty())
  outcome = sections.map(section => section.fate).filter(fate => fate is not :left_out)
  Preview {
    has_changes: outcome != listed.map(step => Fate.unchanged(step.id)),
    stamp: Stamp {
      steps: hash(listed.map(step => (step.id, step.version))),
      effects: hash((sections, taken_out, may_hide_renaming)),
    },
    steps: listed,
    sections,
    taken_out,
    choices: kept,
    may_hide_renaming,
    refusal,
  }
}

fn paired_section(
  words: Words,
  step_id: Text,
  is_unchanged: Bool,
  listed: [ListedStep],
  current: Board,
) -> Section {
  position =
    listed.find_where(step => step.id == step_id) else panic("it's paired with one of them")

  // The step's title keeps any number that the section's has lost.
  if is_unchanged {
    return Section { words: listed[position].words, fate: :unchanged(step_id) }
  }

  signal = current.signals[position]
  Section { words, fate: :rewritten(step_id, signal.lamp, signal.unseen_by) }
}

// Whether each paired section has a step of the guide to itself.
pub spec fn are_paired_in(db: State, guide_id: Text, sections: [Section]) -> Bool {
  are_one_to_one(sections) and every section in sections {
    if section.step_id() is some(step_id) { is_in_guide(db, guide_id, step_id) }
  }
}

pub spec fn are_one_to_one(sections: [Section]) -> Bool {
  every i, one in sections {
    every j, other in sections {
      i == j or one.step_id() is none or one.step_id() != other.step_id()
    }
  }
}

fn hash<T: Json>(value: T) -> Text { codec.hex(sha256.sha256(json.encode(value))) }

pub fn Section.step_id(self) -> Text? {
  match @fate {
    :unchanged(step_id) | :rewritten(step_id, _, _) => step_id
    :new(_) | :left_out => none
  }
}

// Names the fresh readers of each new section that could be added once the rest of the update is
// made. It returns why the first of any others couldn't.
fn try_adding(
  db: State,
  user: User,
  guide_id: Text,
  current: Board,
  edit sections: List<Section>,
  taken_out: [TakenOut],
) -> Text? {
  proved require is_let_in(db, guide_id, user.id)
  claim sections.size == old sections.size
  claim every i, section in sections { section.step_id() == (old sections)[i].step_id() }

  leaving = taken_out.map(it => it.step_id)
  past = matching.past_titles(db, user, guide_id) + sections.filter_map(given_title)
  var step_count = current.signals.size - leaving.size, refusal: Text? = none
  for edit section in sections {
    if section.fate is not :new(_) { continue }
    old_readers = {
      drafting.check_room(step_count)
      step_count += 1
      matching.old_readers(db, guide_id, past, section.words.title, leaving: leaving)
    } catch CallError(reason) {
      if refusal is none { refusal = reason.message }
      continue
    }

    fresh = current.testers.filter(tester => not old_readers.has(tester.id))
    section.fate = :new(fresh.map(tester => tester.name))
  }

  refusal
}

fn given_title(section: Section) -> PastTitle? {
  :rewritten(step_id, _, _) = section.fate else return none
  PastTitle { step_id, title: section.words.title, key: title_key(section.words.title) }
}
