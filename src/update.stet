// Updates a guide from its revised draft.
import calls
import server/backend { Tx, User }
import ./access
import ./drafting { only_revises }
import ./meaning { current_words, is_let_in, is_untouched, makes_nobody_fresh_again }
import ./pairing { Choice }
import ./preview { Section, Stamp, are_paired_in }
import ./records { Guide, Wording }
import ./state { State }
import ./validity { is_valid }

// It previews the draft again, and carries that out if it's the preview that the writer has `seen`.
export mutation apply(
  user: User,
  edit db: State,
  edit tx: Tx,
  id: Text,
  draft: Text,
  choices: List<Choice>,
  seen: Stamp,
) {
  claim if succeeds { (old db).guides.row(id)?.writer == user.id }
  claim if succeeds and is_valid(old db) { is_valid(db) }
  claim if succeeds {
    makes_nobody_fresh_again(old db, db) and only_revises(old db, db, id)
  }

  claim if succeeds {
    preview.of(user, old db, id, draft, choices) returns shown
      and shown.stamp == seen
      and shown.refusal is none
      and is_carried_out(old db, db, id, shown.sections.filter(it => it.fate is not :left_out))
  }

  shown = preview.of(user, db, id, draft, choices)
  if shown.stamp.steps != seen.steps {
    fail calls.invalid("The steps' words or order have changed since your preview.")
  }

  if shown.refusal is some(reason) { fail calls.invalid(reason) }
  if shown.stamp.effects != seen.effects {
    fail calls.invalid(
      "The lamps or fresh readers that this affects have changed since your preview."
    )
  }

  carry_out(edit db, edit tx, user, id, shown.sections.filter(it => it.fate is not :left_out))
}

// Whether the guide now has a step for each of these sections, in order, and nothing else about it
// has changed.
spec fn is_carried_out(was: State, now: State, id: Text, sections: [Section]) -> Bool {
  was.guides.row(id) is some(before)
    and now.guides.row(id) is some(after)
    and identical(after, Guide { ..before, order: after.order })
    and after.order.size == sections.size
    and every i, section in sections { has_become(was, now, id, section, after.order[i]) }
}

spec fn has_become(was: State, now: State, id: Text, section: Section, step_id: Text) -> Bool {
  words = Wording { title: section.words.title, instructions: section.words.instructions }
  match section.fate {
    :unchanged(paired) => step_id == paired and is_untouched(was, now, id, step_id)
    :rewritten(paired, _, _) => step_id == paired
      and was.steps.row((id, step_id)) is some(before)
      and now.steps.row((id, step_id)) is some(after)
      and after.version == before.version + 1
      and after.is_held == before.is_held
      and current_words(now, id, step_id) == words
    :new(_) => was.steps.row((id, step_id)) is none
      and now.steps.row((id, step_id))?.version == 1
      and current_words(now, id, step_id) == words
    :left_out => false
  }
}

// New steps come last, so that they're matched and counted against what the rest has left.
fn carry_out(edit db: State, edit tx: Tx, user: User, id: Text, sections: [Section]) {
  proved require are_paired_in(db, id, sections)
  proved require every section in sections { section.fate is not :left_out }
  claim if succeeds and is_valid(old db) { is_valid(db) }
  claim if succeeds {
    makes_nobody_fresh_again(old db, db) and only_revises(old db, db, id)
  }

  claim if succeeds { is_carried_out(old db, db, id, sections) }

  guide = access.written_guide(db, user, id)

  // This takes out each step that has no section.
  db.guides.put(id, Guide {
    ..guide,
    order: sections.filter_map(section => section.fate.step_id()),
  })

  prove only_revises(old db, db, id) and if is_valid(old db) { is_valid(db) }
  rewrite_steps(edit db, id, sections)
  prove only_revises(old db, db, id)
  prove every section in sections {
    if section.fate.step_id() is some(step_id) { has_become(old db, db, id, section, step_id) }
  }

  order = add_new_steps(edit db, edit tx, user, id, sections)
  prove only_revises(old db, db, id)
  prove every i, section in sections {
    if section.fate is :new(_) { has_become(old db, db, id, section, order[i]) }
  }

  prove every i, section in sections {
    if section.fate is :rewritten(_, _, _) { has_become(old db, db, id, section, order[i]) }
  }

  prove every i, section in sections {
    if section.fate is :unchanged(_) { has_become(old db, db, id, section, order[i]) }
  }

  prove every step_id in order {
    guide.order.has(step_id) or (old db).steps.row((id, step_id)) is none
  }

  db.guides.put(id, Guide { ..guide, order })
}

// Returns the id of each section's step, old or new.
fn add_new_steps(
  edit db: State,
  edit tx: Tx,
  user: User,
  id: Text,
  sections: [Section],
) -> List<Text> {
  proved require is_let_in(db, id, user.id)
  proved require every section in sections { section.fate is not :left_out }
  claim if is_valid(old db) { is_valid(db) }
  claim if succeeds {
    makes_nobody_fresh_again(old db, db) and drafting.only_adds_steps(old db, db, id)
  }

  claim if succeeds {
    result.size == sections.size and every i, section in sections {
      if section.fate is :new(_) {
        has_become(old db, db, id, section, result[i])
      } else {
        section.fate.step_id() == result[i]
      }
    }
  }

  added = sections.filter(it => it.fate is :new(_)).map(it => it.words.to_wording())
  new_ids = drafting.add_steps(edit db, edit tx, user, id, added)
  var order = List<Text>(), used = 0
  for done, section in sections {
    invariant order.size == done and used == sections[..done].count(it => it.fate is :new(_))
    invariant every i in 0..done {
      if sections[i].fate is :new(_) {
        has_become(old db, db, id, sections[i], order[i])
      } else {
        sections[i].fate.step_id() == order[i]
      }
    }

    if section.fate.step_id() is some(step_id) {
      order.push(step_id)
    } else {
      proof place_among_new(sections, done)
      order.push(new_ids[used])
      used += 1
    }
  }

  order
}

fn rewrite_steps(edit db: State, id: Text, sections: [Section]) {
  proved require preview.are_one_to_one(sections)
  claim if is_valid(old db) { is_valid(db) }
  claim if succeeds { only_rewrites(old db, db, id, sections, sections.size) }

  for done, section in sections {
    invariant if is_valid(old db) { is_valid(db) }
    invariant only_rewrites(old db, db, id, sections, done)

    if section.fate is :rewritten(step_id, _, _) {
      drafting.rewrite(edit db, id, step_id, section.words.to_wording())
    }
  }
}

// Whether all that has changed is that the first `done` sections' rewrites have been made.
spec fn only_rewrites(was: State, now: State, id: Text, sections: [Section], done: Int) -> Bool {
  identical(now, State { ..was, steps: now.steps, wordings: now.wordings })
    and (every i in 0..done {
      if sections[i].fate is :rewritten(step_id, _, _) {
        has_become(was, now, id, sections[i], step_id)
      }
    })
    and (every key: (Text, Text) {
      now.steps.row(key) == was.steps.row(key)
        or (key.0 == id and any i in 0..done {
          sections[i].fate is :rewritten(step_id, _, _) and step_id == key.1
        })
    })
    and every key: (Text, Text, Int) {
      now.wordings.row(key) == was.wordings.row(key)
        or (key.0 == id and was.wordings.row(key) is none)
    }
}

// A new section's id comes after one for each new section before it.
proof fn place_among_new(sections: [Section], at: Int) {
  require 0 <= at < sections.size and sections[at].fate is :new(_)

  spec place = sections[..at].count(it => it.fate is :new(_))
  spec new_ones = sections.filter(it => it.fate is :new(_))
  claim place < new_ones.size and identical(new_ones[place], sections[at])
}
