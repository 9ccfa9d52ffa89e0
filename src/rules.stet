// The tests that `State.rules` puts every change through. Each compares the State `before` a change
// that `user` made with the State `after` it.
import ./records { Outcome, Sighting, Stage }
import ./state { State }

pub fn only_writer_changes_guide(before: State, after: State, user: Str) -> Bool {
  after.guides.all_changes(before.guides, (_, old_guide, new_guide) => {
    new_guide?.writer == user and (old_guide is none or old_guide?.writer == user)
  })
    and after.steps.all_changes(before.steps, (key, _, _) => is_writer(after, key.0, user))
    and after.wordings.all_changes(before.wordings, (key, _, _) => is_writer(after, key.0, user))
}

pub fn wordings_are_kept(before: State, after: State) -> Bool {
  after.wordings.all_old_rows(before.wordings, _ => false)
}

// Going back to an old version would bring back its lamp, and make its readers fresh again.
pub fn versions_only_go_up(before: State, after: State) -> Bool {
  after.steps.all_changes(before.steps, (key, old_step, new_step) => {
    step = new_step else return false
    old_version = old_step?.version else 0
    step.version == old_version
      or (step.version > old_version and after.wordings.has((key.0, key.1, step.version)))
  })
}

// A step that came back could be one that somebody still has open, beside the one that they went on
// to.
pub fn steps_stay_out(before: State, after: State) -> Bool {
  after.guides.all_changes(before.guides, (guide_id, old_guide, new_guide) => {
    was = old_guide else return true
    now = new_guide else return true
    now.order.all(step_id => was.order.has(step_id) or not before.steps.has((guide_id, step_id)))
  })
}

// A tester adds themselves, and after that only the writer can change their row. Their name stays,
// since their entries are shown under it.
pub fn roster_is_fair(before: State, after: State, user: Str) -> Bool {
  after.testers.all_changes(before.testers, (key, old_tester, new_tester) => {
    (guide_id, tester) = key
    if new_tester is none { return false }
    if old_tester is some(was) {
      return is_writer(after, guide_id, user) and new_tester?.name == was.name
    }

    (tester == user and not is_writer(after, guide_id, tester))
      or is_made_up(before, after, guide_id, tester)
  })
}

pub fn sightings_are_kept(before: State, after: State) -> Bool {
  after.sightings.all_changes(before.sightings, (_, old_sighting, new_sighting) => {
    was = old_sighting else return true
    now = new_sighting else return false
    now.first_version == was.first_version
      and now.version >= was.version
      and now.entry_count >= was.entry_count
  })
}

// Dropping one would make them fresh again, and adding one later would undo their first sight.
pub fn old_readers_are_fixed(before: State, after: State) -> Bool {
  after.old_readers.all_changes(before.old_readers, (key, _, _) => {
    not before.steps.has((key.0, key.1)) and after.steps.has((key.0, key.1))
  })
}

// A rewrite waits its turn too, since it can give away a step that has been put in front of it.
pub fn steps_open_in_turn(before: State, after: State, user: Str) -> Bool {
  after.sightings.all_changes(before.sightings, (key, old_sighting, new_sighting) => {
    (guide_id, tester, step_id) = key
    sighting = new_sighting else return true
    if is_made_up(before, after, guide_id, tester) { return true }
    if old_sighting is some(was) {
      return sighting.version == was.version or is_in_turn(before, guide_id, tester, step_id)
    }

    step = before.steps.get((guide_id, step_id)) else return false
    tester == user
      and before.testers.get((guide_id, tester))?.is_removed == false
      and not step.is_held
      and sighting.first_version == step.version
      and is_in_turn(before, guide_id, tester, step_id)
  })
}

// This doesn't call progress.stet, so that a mistake there can't hide from the rule.
fn is_in_turn(db: State, guide_id: Str, tester: Str, step_id: Str) -> Bool {
  guide = db.guides.get(guide_id) else return false
  position = guide.order.find(step_id) else return false
  guide.order[..position].all(id => db.sightings.get((guide_id, tester, id))?.stage == :past)
}

pub fn testers_move_themselves(before: State, after: State, user: Str) -> Bool {
  after.sightings.all_changes(before.sightings, (key, old_sighting, new_sighting) => {
    was = old_sighting else return true
    now = new_sighting else return true
    key.1 == user
      or (is_waved_on(was, now) and is_writer(after, key.0, user))
      or is_made_up(before, after, key.0, key.1)
  })
}

// A sighting's stage lets its tester on to the next step, and its version lets them read a wording.
// So neither may move by itself.
pub fn moves_are_earned(before: State, after: State, user: Str) -> Bool {
  after.sightings.all_changes(before.sightings, (key, old_sighting, new_sighting) => {
    (guide_id, tester, step_id) = key
    now = new_sighting else return true
    if is_made_up(before, after, guide_id, tester) { return true }
    was = old_sighting else return is_just_opened(now)
    opens_rewrite(was, now, before.steps.get((guide_id, step_id))?.version)
      or (is_waved_on(was, now) and is_writer(after, guide_id, user))
      or logs_a_try(before, after, key, was, now)
  })
}

fn is_just_opened(sighting: Sighting) -> Bool {
  sighting.version == sighting.first_version and sighting.entry_count == 0
}

fn opens_rewrite(was: Sighting, now: Sighting, current_version: Int?) -> Bool {
  current_version == now.version
    and now.version > was.version
    and now.entry_count == was.entry_count
    and (was.stage, now.stage) is (:stopped, :reading) | (:past, :rereading)
}

fn is_waved_on(was: Sighting, now: Sighting) -> Bool {
  was.stage is :stopped
    and now.stage is :past
    and now.version == was.version
    and now.entry_count == was.entry_count
}

fn logs_a_try(
  before: State,
  after: State,
  key: (Text, Text, Text),
  was: Sighting,
  now: Sighting,
) -> Bool {
  (guide_id, tester, step_id) = key
  has_no_entry = after.entries.all_changes(before.entries, (entry_key, _, new_entry) => {
    entry = new_entry else return true
    not (entry_key.0 == guide_id
      and entry.tester == tester
      and entry.step == step_id
      and follows(was.stage, entry.outcome, now.stage))
  })

  not has_no_entry and now.version == was.version and now.entry_count - 1 == was.entry_count
}

// Whether logging an outcome takes a tester from one stage to the other.
table follows(was: Stage, outcome: Outcome, now: Stage) -> Bool {
  :reading or :stopped | :stopped                       | :stopped => true
  :reading or :stopped | :worked or :guessed or :helped | :past    => true
  :rereading           | _                              | :past    => true
  _                    | _                              | _        => false
}

// Entries are never removed, so a tester mustn't be able to pile them up. After 20 on a step, each
// has to move them, and they can only come back to it for a rewrite.
pub fn tries_are_limited(before: State, after: State) -> Bool {
  after.sightings.all_changes(before.sightings, (key, old_sighting, new_sighting) => {
    was = old_sighting else return true
    now = new_sighting else return true
    now.entry_count <= 20 or now.stage != was.stage or is_made_up(before, after, key.0, key.1)
  })
}

pub fn only_testers_test(before: State, after: State) -> Bool {
  after.sightings.all_changes(before.sightings, (key, old_sighting, new_sighting) => {
    not opens_or_logs(old_sighting, new_sighting)
      or before.testers.get((key.0, key.1))?.is_removed == false
      or is_made_up(before, after, key.0, key.1)
  })
}

pub fn closed_guides_rest(before: State, after: State) -> Bool {
  nobody_joins = after.testers.all_changes(before.testers, (key, old_tester, _) => {
    old_tester is not none or not is_closed(before, key.0)
  })

  nobody_joins
    and after.sightings.all_changes(before.sightings, (key, old_sighting, new_sighting) => {
      not (opens_or_logs(old_sighting, new_sighting) and is_closed(before, key.0))
    })
}

// Every entry has to be counted in its author's sighting, so this misses none.
fn opens_or_logs(old_sighting: Sighting?, new_sighting: Sighting?) -> Bool {
  not (old_sighting is some(was) and new_sighting is some(now) and is_waved_on(was, now))
}

fn is_closed(db: State, guide_id: Str) -> Bool { db.guides.get(guide_id)?.is_closed == true }

pub fn one_step_is_open(before: State, after: State) -> Bool {
  after.sightings.all_changes(before.sightings, (key, old_sighting, new_sighting) => {
    (guide_id, tester, step_id) = key
    if is_open(old_sighting) or not is_open(new_sighting) { return true }
    if is_made_up(before, after, guide_id, tester) { return true }
    guide = after.guides.get(guide_id) else return false
    guide.order.has(step_id)
      and guide.order.all(
        id => id == step_id or not is_open(after.sightings.get((guide_id, tester, id)))
      )
  })
}

fn is_open(sighting: Sighting?) -> Bool { sighting?.stage is some(:reading | :rereading) }

pub fn log_is_kept(before: State, after: State) -> Bool {
  after.entries.all_old_rows(before.entries, _ => false)
    and after.notes.all_old_rows(before.notes, _ => false)
}

pub fn entries_are_true(before: State, after: State, user: Str) -> Bool {
  after.entries.all_changes(before.entries, (key, _, new_entry) => {
    entry = new_entry else return true
    if is_made_up(before, after, key.0, entry.tester) { return true }
    was = before.sightings.get((key.0, user, entry.step)) else return false
    now = after.sightings.get((key.0, user, entry.step)) else return false
    entry.tester == user
      and entry.version == was.version
      and entry.is_first_sight
        == (was.entry_count == 0
          and was.first_version == entry.version
          and not before.old_readers.has((key.0, entry.step, user)))
      and now.entry_count > was.entry_count
      // Two entries in one change could both pass for the first.
      and after.entries.count_under(key.0) - 1 == before.entries.count_under(key.0)
  })
}

pub fn notes_are_own(before: State, after: State, user: Str) -> Bool {
  after.notes.all_changes(before.notes, (key, _, new_note) => {
    note = new_note else return true
    note.owner == user or is_made_up(before, after, key.0, note.owner)
  })
}

// No account's id begins with this.
pub const made_up_prefix = "sample-"

// The sample arrives with a history, in the one change that adds it. After that, nobody can act
// for its made-up testers.
fn is_made_up(before: State, after: State, guide_id: Str, tester: Str) -> Bool {
  tester.starts_with(made_up_prefix)
    and not before.guides.has(guide_id)
    and after.guides.get(guide_id)?.is_sample == true
}

fn is_writer(db: State, guide_id: Str, user: Str) -> Bool {
  db.guides.get(guide_id)?.writer == user
}
