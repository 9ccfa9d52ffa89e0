// The changes that a writer makes to a guide's steps. Callers have checked who is asking.
import calls
import server/backend { Tx, User }
import server/private_rows { Private }
import ../share/titles { title_key }
import ./matching
import ./meaning { has_had_title, has_seen, is_let_in, makes_nobody_fresh_again, words_at }
import ./records { Guide, OldReader, Step, Wording }
import ./state { State }
import ./validity { is_valid }

// The control room shows every step at once, and stops being readable at about this many.
pub const max_steps = 100

// Adds steps at the end of the guide, and returns their ids. They're matched against the steps that
// were there before, and not against each other. Those in `known_to` have already read their words,
// whatever their titles match.
pub fn add_steps(
  edit db: State,
  edit tx: Tx,
  user: User,
  guide_id: Text,
  wordings: [Wording],
  known_to: [Text] = [],
) -> List<Text> {
  proved require is_let_in(db, guide_id, user.id)
  claim if is_valid(old db) { is_valid(db) }
  claim if succeeds { makes_nobody_fresh_again(old db, db) }
  claim if succeeds { only_adds_steps(old db, db, guide_id) }
  claim if succeeds {
    result.size == wordings.size and are_added(old db, db, guide_id, result, wordings)
  }

  claim if succeeds { are_known_to(db, guide_id, result, known_to) }
  claim if succeeds { adds_no_others(old db, db, guide_id, result) }

  past = matching.past_titles(db, user, guide_id)
  var step_ids = List<Text>()
  for done, wording in wordings {
    invariant if is_valid(old db) { is_valid(db) }
    invariant makes_nobody_fresh_again(old db, db)
    invariant only_adds_steps(old db, db, guide_id)
    invariant step_ids.size == done and are_added(old db, db, guide_id, step_ids, wordings)
    invariant are_known_to(db, guide_id, step_ids, known_to)
    invariant adds_no_others(old db, db, guide_id, step_ids)

    var old_readers = matching.old_readers(db, guide_id, past, wording.title)
    old_readers.extend(known_to)
    prove every seen: (Text, Text) {
      if has_had_title(old db, guide_id, seen.1, title_key(wording.title))
          and has_seen(old db, guide_id, seen.0, seen.1) {
        old_readers.has(seen.0)
      }
    }

    step_ids.push(add_step(edit db, edit tx, guide_id, wording, old_readers))
  }

  step_ids
}

// Saves one step whose old readers have been found. Only `add_steps` and tests may call this.
pub fn add_step(
  edit db: State,
  edit tx: Tx,
  guide_id: Str,
  wording: Wording,
  old_readers: Set<Text>,
) -> Text {
  claim if is_valid(old db) { is_valid(db) }
  claim if succeeds { only_adds_steps(old db, db, guide_id) }
  claim if succeeds {
    db.steps.differs_only_at(old db.steps, (guide_id, result))
      and is_added(old db, db, guide_id, result)
      and words_at(db, guide_id, result, 1) == wording
      and every tester in old_readers { db.old_readers.row((guide_id, result, tester)) is not none }
  }

  var guide = db.guides.get(guide_id) else fail calls.not_found()
  check_room(guide.order.size)

  step_id = tx.new_id()
  db.wordings.insert((guide_id, step_id, 1), Private(guide_id, wording))
  db.steps.insert((guide_id, step_id), Step { version: 1 })
  for tester in old_readers {
    db.old_readers.put((guide_id, step_id, tester), OldReader {})
  }

  guide.order.push(step_id)
  db.guides.put(guide_id, guide)
  step_id
}

// Refuses another step for a guide that has this many.
pub fn check_room(step_count: Int) {
  if step_count >= max_steps {
    fail calls.invalid(
      "A guide can have up to {max_steps} steps. Take one out, or start a second guide."
    )
  }
}

// Whether all that has changed is that this guide has new steps, with their words and old readers.
pub spec fn only_adds_steps(was: State, now: State, guide_id: Text) -> Bool {
  identical(now, State {
    ..was,
    guides: now.guides,
    steps: now.steps,
    wordings: now.wordings,
    old_readers: now.old_readers,
  })
    and now.guides.differs_only_at(was.guides, guide_id)
    and (match (was.guides.row(guide_id), now.guides.row(guide_id)) {
      (some(before), some(after)) => identical(after, Guide { ..before, order: after.order })
        and every id in after.order { before.order.has(id) or is_added(was, now, guide_id, id) }
      (none, none) => true
      else => false
    })
    and (every key: (Text, Text) {
      now.steps.row(key) == was.steps.row(key)
        or (key.0 == guide_id and is_added(was, now, key.0, key.1))
    })
    and (every key: (Text, Text, Int) {
      now.wordings.row(key) == was.wordings.row(key)
        or (key.0 == guide_id and was.wordings.row(key) is none)
    })
    and every key: (Text, Text, Text) {
      now.old_readers.row(key) == was.old_readers.row(key)
        or (now.old_readers.row(key) is not none and is_added(was, now, key.0, key.1))
    }
}

// Whether all that has changed is this guide's order, and that it has new steps and wordings.
pub spec fn only_revises(was: State, now: State, id: Text) -> Bool {
  identical(now, State {
    ..was,
    guides: now.guides,
    steps: now.steps,
    wordings: now.wordings,
    old_readers: now.old_readers,
  })
    and now.guides.differs_only_at(was.guides, id)
    and was.guides.row(id) is some(before)
    and now.guides.row(id) is some(after)
    and identical(after, Guide { ..before, order: after.order })
    and (every step_id in after.order {
      before.order.has(step_id) or was.steps.row((id, step_id)) is none
    })
    and (every key: (Text, Text) {
      now.steps.row(key) == was.steps.row(key)
        or (key.0 == id
          and now.steps.row(key) is some(step)
          and step.version == (was.steps.row(key)?.version else 0) + 1
          and now.wordings.row((id, key.1, step.version)) is not none)
    })
    and (every key: (Text, Text, Int) {
      now.wordings.row(key) == was.wordings.row(key)
        or (key.0 == id and was.wordings.row(key) is none)
    })
    and every key: (Text, Text, Text) {
      now.old_readers.row(key) == was.old_readers.row(key)
        or (was.steps.row((key.0, key.1)) is none and now.steps.row((key.0, key.1)) is not none)
    }
}

spec fn are_added(
  was: State,
  now: State,
  guide_id: Text,
  ids: [Text],
  wordings: [Wording],
) -> Bool {
  every i, step_id in ids {
    is_added(was, now, guide_id, step_id) and words_at(now, guide_id, step_id, 1) == wordings[i]
  }
}

spec fn adds_no_others(was: State, now: State, guide_id: Text, ids: [Text]) -> Bool {
  every key: (Text, Text) {
    now.steps.row(key) == was.steps.row(key) or (key.0 == guide_id and ids.has(key.1))
  }
}

spec fn are_known_to(db: State, guide_id: Text, ids: [Text], testers: [Text]) -> Bool {
  every step_id in ids {
    every tester in testers { db.old_readers.row((guide_id, step_id, tester)) is not none }
  }
}

spec fn is_added(was: State, now: State, guide_id: Text, step_id: Text) -> Bool {
  was.steps.row((guide_id, step_id)) is none
    and now.steps.row((guide_id, step_id))?.version == 1
    and now.wordings.row((guide_id, step_id, 1)) is not none
}

// Gives a step its next version. The earlier ones stay, since entries are attached to them.
pub fn rewrite(edit db: State, guide_id: Str, step_id: Str, wording: Wording) {
  claim if is_valid(old db) { is_valid(db) }

  // A lamp comes from its step's version and entries, so no other lamp can change.
  claim db.steps.differs_only_at(old db.steps, (guide_id, step_id))
  claim identical(db, State { ..old db, steps: db.steps, wordings: db.wordings })
  claim if succeeds {
    (old db.steps).row((guide_id, step_id)) is some(was)
      and db.steps.row((guide_id, step_id)) is some(now)
      and now.version == was.version + 1
      and now.is_held == was.is_held
      and (old db.wordings).row((guide_id, step_id, now.version)) is none
      and db.wordings.differs_only_at(old db.wordings, (guide_id, step_id, now.version))
      and words_at(db, guide_id, step_id, now.version) == wording
  }

  var step = db.steps.get((guide_id, step_id)) else fail calls.not_found()
  step.version += 1
  db.wordings.insert((guide_id, step_id, step.version), Private(guide_id, wording))
  db.steps.put((guide_id, step_id), step)
}
