// How the writer directs testers: holding fresh readers before a step, and waving on someone who is
// stopped.
import calls
import server/backend { User }
import ./access
import ./records { Sighting, Step }
import ./state { State }

// A hold keeps fresh readers from being spent on words that are about to be rewritten.
export mutation set_held(user: User, edit db: State, id: Text, step_id: Text, is_held: Bool) {
  _ = access.written_guide(db, user, id)
  step = db.steps.get((id, step_id)) else fail calls.not_found("This guide has no such step.")
  db.steps.put((id, step_id), Step { ..step, is_held })
}

// This adds no entry, so it changes no lamp.
export mutation wave_on(user: User, edit db: State, id: Text, tester_id: Text, step_id: Text) {
  claim succeeds
    == ((old db).guides.row(id)?.writer == user.id
      and (old db).sightings.row((id, tester_id, step_id))?.stage == :stopped)
  claim if succeeds { db.sightings.row((id, tester_id, step_id))?.stage == :past }
  claim identical(db, State { ..old db, sightings: db.sightings })

  _ = access.written_guide(db, user, id)
  if db.sightings.get((id, tester_id, step_id)) is some(sighting) and sighting.stage is :stopped {
    db.sightings.put((id, tester_id, step_id), Sighting { ..sighting, stage: :past })
  } else {
    fail calls.invalid("They aren't stopped at that step now.")
  }
}
