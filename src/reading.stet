// The changes that a tester makes on their way through a guide. Callers have checked who is asking.
import calls
import server/backend { Tx }
import server/private_rows { Private }
import ./progress
import ./records { Entry, Note, Outcome, Sighting, Stage }
import ./state { State }
import ./validity { is_valid }

// Records that the tester is shown a step's current wording. It has to be their next step, or a
// rewrite of one that they've logged, and that hasn't been moved ahead of them.
pub fn open(edit db: State, guide_id: Str, tester: Str, step_id: Str) {
  claim if is_valid(old db) { is_valid(db) }

  guide = db.guides.get(guide_id) else fail calls.not_found()
  sighting = db.sightings.get((guide_id, tester, step_id))
  position = guide.order.find(step_id) else fail step_is_gone()
  step = db.steps.get((guide_id, step_id)) else fail step_is_gone()
  if progress.is_open(sighting?.stage) { return }  // They opened it in another tab.

  place = progress.place(db, guide_id, guide, tester)
  if place.status is :reading { fail calls.invalid("First log the step that you have open.") }
  if sighting is some(seen) {
    if step.version <= seen.version { fail calls.invalid("You've already read this wording.") }
    if not progress.has_reached(db, guide_id, guide, tester, step_id) {
      fail calls.invalid("First get past the steps that now come before it.")
    }

    stage: Stage = if seen.stage is :past { :rereading } else { :reading }
    db.sightings.put((guide_id, tester, step_id), Sighting { ..seen, version: step.version, stage })
    return
  }

  if place.position != position { fail calls.invalid("That isn't your next step.") }
  if place.status is not :ready {
    fail calls.invalid("The writer is holding this step for now.")
  }

  first_sighting = Sighting { first_version: step.version, version: step.version }
  db.sightings.insert((guide_id, tester, step_id), first_sighting)
}

pub data Report { outcome: Outcome, note: Note }

// Entries are never removed, so one tester could otherwise log more than any screen can show.
const max_tries = 20

// Adds an entry about the wording that the tester opened, even if it has been rewritten since.
pub fn log(
  edit db: State,
  edit tx: Tx,
  guide_id: Str,
  tester: Str,
  step_id: Str,
  report: Report,
  at: Moment,
) {
  claim if is_valid(old db) { is_valid(db) }

  sighting = db.sightings.get((guide_id, tester, step_id))
    else fail calls.invalid("You haven't opened that step.")
  if sighting.stage is :past { fail calls.invalid("You're already past that step.") }

  // Another stop by the same words would change no lamp, so it's all that the limit refuses.
  is_repeat = sighting.stage is :stopped and report.outcome is :stopped
  if is_repeat and sighting.entry_count >= max_tries {
    fail calls.invalid(
      "You've logged this step {sighting.entry_count} times. Log it again once you're through it, or it's rewritten."
    )
  }

  if report.outcome is not :worked and report.note.is_blank() {
    fail calls.invalid("Say what you expected, so that the writer can mend it.", field: "note")
  }

  id = tx.new_id()
  db.notes.insert((guide_id, id), Private(tester, report.note))
  db.entries.insert((guide_id, id), Entry {
    tester,
    step: step_id,
    version: sighting.version,
    outcome: report.outcome,
    is_first_sight: sighting.entry_count == 0
      and sighting.version == sighting.first_version
      and not db.old_readers.has((guide_id, step_id, tester)),
    at,
  })

  db.sightings.put((guide_id, tester, step_id), Sighting {
    ..sighting,
    stage: stage_after(sighting.stage, report.outcome),
    entry_count: sighting.entry_count + 1,
  })
}

// Someone who went back to read a rewrite doesn't lose their place if it stops them.
table stage_after(stage: Stage, outcome: Outcome) -> Stage {
  :reading or :stopped | :stopped => :stopped
  _                    | _        => :past
}

pub fn step_is_gone() -> calls.CallError {
  calls.invalid("The writer has taken that step out of the guide.")
}
