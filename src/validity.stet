// How the saved rows agree with one another. It's proved that every change keeps this true, so
// other proofs can rest on it. A start tests it of rows that another release saved.
import ./records { Entry, Sighting }
import ./state { State }

pub spec fn is_valid(db: State) -> Bool {
  sightings_are_valid(db) and entries_are_valid(db) and has_one_step_open_each(db)
}

pub proof fn new_state_is_valid() { claim is_valid(State {}) }

// Nobody is on record as having opened a version that hasn't been written yet.
spec fn sightings_are_valid(db: State) -> Bool {
  every key: (Text, Text, Text) {
    if db.sightings.row(key) is some(seen) {
      db.steps.row((key.0, key.2)) is some(step)
        and seen.first_version <= seen.version <= step.version
    }
  }
}

// Each entry is about a version that its author opened, and a first sight is about their first,
// on a step that they didn't already know.
spec fn entries_are_valid(db: State) -> Bool {
  every key: (Text, Text) {
    if db.entries.row(key) is some(entry) {
      db.sightings.row((key.0, entry.tester, entry.step)) is some(seen)
        and seen.entry_count > 0
        and seen.first_version <= entry.version <= seen.version
        and (not entry.is_first_sight or entry.version == seen.first_version)
        and (not entry.is_first_sight
          or db.old_readers.row((key.0, entry.step, entry.tester)) is none)
    }
  }
}

spec fn has_one_step_open_each(db: State) -> Bool {
  every guide_id: Text {
    every tester: Text {
      every one: Text {
        every other: Text {
          if has_open(db, guide_id, tester, one) and has_open(db, guide_id, tester, other) {
            one == other
          }
        }
      }
    }
  }
}

// A step that has been taken out doesn't count, since it's no longer shown.
pub spec fn has_open(db: State, guide_id: Text, tester: Text, step_id: Text) -> Bool {
  db.sightings.row((guide_id, tester, step_id))?.stage is some(:reading | :rereading)
    and db.guides.row(guide_id) is some(guide)
    and guide.order.has(step_id)
}

// This reads every row, so it's only for a start.
pub fn test_all_rows(db: State) -> Bool {
  claim result == is_valid(db)

  sightings = db.sightings.all().to_list()
  sightings.all(((key, seen)) => version_fits(db, key, seen) and is_open_alone(db, key, seen))
    and db.entries.all().to_list().all(((key, entry)) => entry_fits(db, key.0, entry))
}

fn version_fits(db: State, key: (Text, Text, Text), seen: Sighting) -> Bool {
  step = db.steps.get((key.0, key.2)) else return false
  seen.first_version <= seen.version <= step.version
}

fn is_open_alone(db: State, key: (Text, Text, Text), seen: Sighting) -> Bool {
  (guide_id, tester, step_id) = key
  guide = db.guides.get(guide_id) else return true
  not (is_open(seen) and guide.order.has(step_id))
    or guide.order.all(id => id == step_id or not is_open(db.sightings.get((guide_id, tester, id))))
}

fn entry_fits(db: State, guide_id: Str, entry: Entry) -> Bool {
  seen = db.sightings.get((guide_id, entry.tester, entry.step)) else return false
  seen.entry_count > 0
    and seen.first_version <= entry.version <= seen.version
    and (not entry.is_first_sight or entry.version == seen.first_version)
    and not (entry.is_first_sight and db.old_readers.has((guide_id, entry.step, entry.tester)))
}

fn is_open(sighting: Sighting?) -> Bool { sighting?.stage is some(:reading | :rereading) }
