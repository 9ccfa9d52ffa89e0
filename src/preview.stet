// What updating a guide from its revised draft would do.
import calls { CallError }
import codec
import json { Json }
import sha256
import server/backend { User }
import ../share/fates { Fate }
import ../share/lamp_colors { Lamp }
import ../share/titles { title_key }
import ./access
import ./board { Board, Signal }
import ./drafting
import ./matching { PastTitle }
import ./meaning { is_in_guide, is_let_in, lamp_of }
import ./outline { Pasted }
import ./pairing { Choice, Pairing }
import ./state { State }
import ./steps { ListedStep, Words }

pub data Section { words: Words, fate: Fate }
pub data TakenOut { step_id: Text, lamp: Lamp }

Section is Json
TakenOut is Json

// Hashes of what a preview shows, which Apply sends back. With the draft, the preview itself could
// be too large for a request.
pub data Stamp { steps: Text, effects: Text }

// It says nothing of testers' progress on a step that's unchanged.
pub data Preview {
  steps: List<ListedStep>,  // The guide as it stands.
  sections: List<Section>,
  taken_out: List<TakenOut>,
  choices: List<Choice>,  // Those that still fit.
  may_hide_renaming: Bool,
  refusal: Text?,
  has_changes: Bool,
  stamp: Stamp,
}

export query of(user: User, db: State, id: Text, draft: Text, choices: List<Choice>) -> Preview {
  claim if succeeds { db.guides.row(id)?.writer == user.id }
  claim if succeeds { are_paired_in(db, id, result.sections) }

  // No step is lost without the writer being told, along with its lamp.
  claim if succeeds {
    db.guides.row(id) is some(guide) and every step_id in guide.order {
      result.sections.any(section => section.fate.step_id() == step_id)
        != result.taken_out.any(it => it.step_id == step_id)
    }
  }

  claim if succeeds {
    every it in result.taken_out { it.lamp == lamp_of(db, id, it.step_id) }
  }

  _ = access.written_guide(db, user, id)
  listed = steps.list(user, db, id)
  current = board.of(user, db, id)
  pasted = outline.pasted_in(draft, saved: listed.map(step => step.words.instructions))
  kept = pairing.fitting(choices, pasted.size, listed.map(step => step.id))
  pairings = pairing.pair(pasted, listed.map(step => (step.id, step.words.to_wording())), kept)
  taken_out = unpaired_steps(current.signals, pairings)
  additions = foresee_additions(db, user, id, current, pasted, pairings, taken_out)
  sections = List.filled_by(
    pasted.size,
    i => section_of(pasted[i], pairings[i], additions.fresh.get(i), listed, current.signals),
  )

  may_hide_renaming = could_be_renaming(db, id, pairings, taken_out)
  Preview {
    has_changes: changes_anything(listed, sections),
    stamp: stamp_of(listed, sections, taken_out, may_hide_renaming),
    steps: listed,
    sections,
    taken_out,
    choices: kept,
    may_hide_renaming,
    refusal: additions.refusal,
  }
}

// Whether each paired section has a step of the guide to itself.
pub spec fn are_paired_in(db: State, guide_id: Text, sections: [Section]) -> Bool {
  are_one_to_one(sections) and every section in sections {
    if section.fate.step_id() is some(step_id) { is_in_guide(db, guide_id, step_id) }
  }
}

pub spec fn are_one_to_one(sections: [Section]) -> Bool {
  every i, one in sections {
    every j, other in sections {
      i == j or one.fate.step_id() is none or one.fate.step_id() != other.fate.step_id()
    }
  }
}

fn unpaired_steps(signals: [Signal], pairings: [Pairing]) -> List<TakenOut> {
  staying = Set.of(pairings.filter_map(it => it.step_id()))
  signals
    .filter(signal => not staying.has(signal.id))
    .map(signal => TakenOut { step_id: signal.id, lamp: signal.lamp })
}

// `fresh` names the fresh readers of each new section that can be added, by its position. `refusal`
// says why the first of any others can't.
data Additions { fresh: Map<Size, List<Text>> = Map(), refusal: Text? = none }

// New steps are added last, so they're counted and matched against what the rest of the update
// leaves.
fn foresee_additions(
  db: State,
  user: User,
  guide_id: Text,
  current: Board,
  pasted: [Pasted],
  pairings: [Pairing],
  taken_out: [TakenOut],
) -> Additions {
  proved require is_let_in(db, guide_id, user.id)

  leaving = taken_out.map(it => it.step_id)
  past = matching.past_titles(db, user, guide_id) + given_titles(pasted, pairings)
  var additions = Additions {}, step_count = current.signals.size - leaving.size
  for i, section in pasted {
    if pairings[i] is not :new { continue }
    old_readers = {
      drafting.check_room(step_count)
      step_count += 1
      matching.old_readers(db, guide_id, past, section.wording.title, leaving: leaving)
    } catch CallError(reason) {
      if additions.refusal is none { additions.refusal = reason.message }
      continue
    }

    fresh = current.testers.filter(tester => not old_readers.has(tester.id))
    additions.fresh[i] = fresh.map(tester => tester.name)
  }

  additions
}

// The titles that the update's rewrites will give their steps.
fn given_titles(pasted: [Pasted], pairings: [Pairing]) -> List<PastTitle> {
  var given = List<PastTitle>()
  for i, section in pasted {
    :paired(step_id, false) = pairings[i] else continue
    title = section.wording.title
    given.push(PastTitle { step_id, title, key: title_key(title) })
  }

  given
}

// `fresh` is only for a new section. `listed` and `signals` are both in the guide's order.
fn section_of(
  pasted: Pasted,
  paired_as: Pairing,
  fresh: List<Text>?,
  listed: [ListedStep],
  signals: [Signal],
) -> Section {
  claim result.fate.step_id() == paired_as.step_id()
  claim if paired_as.step_id() is some(step_id) { listed.any(step => step.id == step_id) }

  words = Words.of(pasted.wording)
  match paired_as {
    :paired(step_id, is_unchanged) => {
      at = listed.find_where(step => step.id == step_id) else panic("only these were paired")
      if is_unchanged {
        // The step's title keeps any number that the section's has lost.
        Section { words: listed[at].words, fate: :unchanged(step_id) }
      } else {
        Section { words, fate: :rewritten(step_id, signals[at].lamp, signals[at].unseen_by) }
      }
    }
    :new => Section { words, fate: :new(fresh) }
    :left_out => Section { words, fate: :left_out }
  }
}

// A step that has both a new title and new instructions looks like one added and one taken out.
fn could_be_renaming(
  db: State,
  guide_id: Text,
  pairings: [Pairing],
  taken_out: [TakenOut],
) -> Bool {
  pairings.has(:new)
    and taken_out.any(it => not matching.readers_of(db, guide_id, it.step_id).is_empty())
}

// A new order alone is a change.
fn changes_anything(listed: [ListedStep], sections: [Section]) -> Bool {
  outcome = sections.map(section => section.fate).filter(fate => fate is not :left_out)
  outcome != listed.map(step => Fate.unchanged(step.id))
}

fn stamp_of(
  listed: [ListedStep],
  sections: List<Section>,
  taken_out: List<TakenOut>,
  may_hide_renaming: Bool,
) -> Stamp {
  Stamp {
    steps: hash(listed.map(step => (step.id, step.version))),
    effects: hash((sections, taken_out, may_hide_renaming)),
  }
}

fn hash<T: Json>(value: T) -> Text { codec.hex(sha256.sha256(json.encode(value))) }
