// What the spec's words mean, in terms of the saved rows. Claims use these, and they call none of
// the code that they judge, so that a slip there can't change both. The exception is `title_key`,
// which is only tested.
import server/private_rows
import ../share/lamp_colors { Lamp }
import ../share/titles { title_key }
import ./records { Entry, Note, Outcome, Wording }
import ./state { State }
import ./validity { has_open }

pub spec fn lamp_of(db: State, guide_id: Text, step_id: Text) -> Lamp {
  if has_fresh_pass(db, guide_id, step_id) { return :green }
  if has_outcome(db, guide_id, step_id, :stopped) { return :red }
  if has_outcome(db, guide_id, step_id, :guessed) or has_outcome(db, guide_id, step_id, :helped) {
    return :amber
  }

  if has_outcome(db, guide_id, step_id, :worked) { :blue } else { :dark }
}

pub spec fn has_fresh_pass(db: State, guide_id: Text, step_id: Text) -> Bool {
  any key: (Text, Text) {
    key.0 == guide_id
      and db.entries.row(key) is some(entry)
      and is_on_current_wording(db, guide_id, step_id, entry)
      and entry.is_first_sight
      and entry.outcome is :worked
  }
}

pub spec fn has_outcome(db: State, guide_id: Text, step_id: Text, outcome: Outcome) -> Bool {
  any key: (Text, Text) {
    key.0 == guide_id
      and db.entries.row(key) is some(entry)
      and is_on_current_wording(db, guide_id, step_id, entry)
      and entry.outcome == outcome
  }
}

spec fn is_on_current_wording(db: State, guide_id: Text, step_id: Text, entry: Entry) -> Bool {
  entry.step == step_id and db.steps.row((guide_id, step_id))?.version == entry.version
}

// Whether someone got through the current wording unaided, and never saw an earlier one. This
// goes by the records of what they've seen, and not by how their entry is marked.
pub spec fn was_read_cold(db: State, guide_id: Text, step_id: Text) -> Bool {
  any key: (Text, Text) {
    key.0 == guide_id
      and db.entries.row(key) is some(entry)
      and is_on_current_wording(db, guide_id, step_id, entry)
      and entry.outcome is :worked
      and db.sightings.row((guide_id, entry.tester, step_id))?.first_version == entry.version
      and db.old_readers.row((guide_id, step_id, entry.tester)) is none
  }
}

// Whether they've seen no earlier wording, nor a step that it matched or was split from, and
// haven't logged this one.
pub spec fn is_fresh(db: State, guide_id: Text, tester: Text, step_id: Text) -> Bool {
  if db.old_readers.row((guide_id, step_id, tester)) is not none { return false }
  seen = db.sightings.row((guide_id, tester, step_id)) else return true
  db.steps.row((guide_id, step_id))?.version == seen.first_version and seen.entry_count == 0
}

pub spec fn has_seen(db: State, guide_id: Text, tester: Text, step_id: Text) -> Bool {
  db.sightings.row((guide_id, tester, step_id)) is not none
    or db.old_readers.row((guide_id, step_id, tester)) is not none
}

// The title is given by its `title_key`, so that case and numbers at its start don't count.
pub spec fn has_had_title(db: State, guide_id: Text, step_id: Text, wanted: Text) -> Bool {
  any key: (Text, Text, Int) {
    key.0 == guide_id
      and key.1 == step_id
      and db.wordings.row(key) is some(stored)
      and stored.read(private_rows.read_as(key.0)) is some(words)
      and title_key(words.title) == wanted
  }
}

// Whether a change adds no step that's fresh to someone who had seen a step that has had its title.
pub spec fn makes_nobody_fresh_again(before: State, after: State) -> Bool {
  every added: (Text, Text) {
    (guide_id, step_id) = added
    every seen: (Text, Text) {
      (tester, older_id) = seen
      if before.steps.row(added) is none
          and after.steps.row(added) is not none
          and after.wordings.row((guide_id, step_id, 1)) is some(stored)
          and stored.read(private_rows.read_as(guide_id)) is some(words)
          and has_had_title(before, guide_id, older_id, title_key(words.title))
          and has_seen(before, guide_id, tester, older_id) {
        not is_fresh(after, guide_id, tester, step_id)
      }
    }
  }
}

pub spec fn is_tester(db: State, guide_id: Text, user: Text) -> Bool {
  db.testers.row((guide_id, user))?.is_removed == false
}

// Whether they're the guide's writer, or a tester who hasn't been removed.
pub spec fn is_let_in(db: State, guide_id: Text, user: Text) -> Bool {
  db.guides.row(guide_id)?.writer == user or is_tester(db, guide_id, user)
}

pub spec fn may_test(db: State, guide_id: Text, user: Text) -> Bool {
  is_tester(db, guide_id, user) and db.guides.row(guide_id)?.is_closed == false
}

// Whether it's a step of the guide that they already have open. Or else they have none open,
// they're past all that come before it, and it's either new to them and not held, or rewritten.
pub spec fn may_open(db: State, guide_id: Text, tester: Text, step_id: Text) -> Bool {
  guide = db.guides.row(guide_id) else return false
  step = db.steps.row((guide_id, step_id)) else return false
  position = guide.order.find(step_id) else return false
  if has_open(db, guide_id, tester, step_id) { return true }
  if guide.order.any(id => has_open(db, guide_id, tester, id)) { return false }
  is_on_offer = match db.sightings.row((guide_id, tester, step_id)) {
    some(seen) => seen.version < step.version
    none => not step.is_held
  }

  is_on_offer and every i in 0..position {
    db.sightings.row((guide_id, tester, guide.order[i]))?.stage == :past
  }
}

pub spec fn words_at(db: State, guide_id: Text, step_id: Text, version: Int) -> Wording? {
  stored = try db.wordings.row((guide_id, step_id, version))
  stored.read(private_rows.read_as(guide_id))
}

pub spec fn current_words(db: State, guide_id: Text, step_id: Text) -> Wording? {
  words_at(db, guide_id, step_id, (try db.steps.row((guide_id, step_id))).version)
}

// Whether a step has the same version, hold, words, lamp and fresh readers.
pub spec fn is_untouched(was: State, now: State, id: Text, step_id: Text) -> Bool {
  now.steps.row((id, step_id)) == was.steps.row((id, step_id))
    and current_words(now, id, step_id) == current_words(was, id, step_id)
    and lamp_of(now, id, step_id) == lamp_of(was, id, step_id)
    and every tester: Text {
      is_fresh(now, id, tester, step_id) == is_fresh(was, id, tester, step_id)
    }
}

pub spec fn is_in_guide(db: State, guide_id: Text, step_id: Text) -> Bool {
  db.guides.row(guide_id) is some(guide)
    and guide.order.has(step_id)
    and current_words(db, guide_id, step_id) is not none
}

pub spec fn note_of(db: State, guide_id: Text, entry_id: Text) -> Note? {
  stored = try db.notes.row((guide_id, entry_id))
  stored.read(private_rows.read_as(stored.owner))
}
