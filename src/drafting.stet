// The changes that a writer makes to a guide's steps. Callers have checked who is asking.
import calls
import server/backend { Tx }
import server/private_rows { Private }
import ./records { Step, Wording }
import ./state { State }
import ./validity { is_valid }

// The control room shows every step at once, and stops being readable at about this many.
pub const max_steps = 100

// Adds a step at the end of the guide, and returns its id.
pub fn add_step(edit db: State, edit tx: Tx, guide_id: Str, wording: Wording) -> Text {
  claim if is_valid(old db) { is_valid(db) }

  var guide = db.guides.get(guide_id) else fail calls.not_found()
  if guide.order.size >= max_steps {
    fail calls.invalid("A guide can have up to {max_steps} steps. Split this one in two.")
  }

  step_id = tx.new_id()
  db.wordings.insert((guide_id, step_id, 1), Private(guide_id, wording))
  db.steps.insert((guide_id, step_id), Step { version: 1 })
  guide.order.push(step_id)
  db.guides.put(guide_id, guide)
  step_id
}

// Gives a step its next version. The earlier ones stay, since entries are attached to them.
pub fn rewrite(edit db: State, guide_id: Str, step_id: Str, wording: Wording) {
  claim if is_valid(old db) { is_valid(db) }

  // A lamp comes from its step's version and entries, so no other lamp can change.
  claim db.steps.differs_only_at(old db.steps, (guide_id, step_id))
  claim identical(db.entries, old db.entries) and identical(db.sightings, old db.sightings)
  claim if succeeds {
    (old db.steps).row((guide_id, step_id)) is some(was)
      and db.steps.row((guide_id, step_id)) is some(now)
      and now.version == was.version + 1
  }

  var step = db.steps.get((guide_id, step_id)) else fail calls.not_found()
  step.version += 1
  db.wordings.insert((guide_id, step_id, step.version), Private(guide_id, wording))
  db.steps.put((guide_id, step_id), step)
}
