// Where a tester is in a guide. It's worked out from what they've seen, and isn't saved, so it
// stays right when the writer adds, moves or takes out a step.
import ./records { Guide, Stage }
import ./state { State }

pub type Status = ready | held | reading | stopped | finished

// `position` counts from 0, and is the number of steps for someone who has finished.
pub data Place { position: Size, status: Status }

// One step of the guide, as it is for one tester. `stage` is none if they haven't seen it.
pub data Stop { stage: Stage?, is_held: Bool = false }

pub fn is_open(stage: Stage?) -> Bool { stage == :reading or stage == :rereading }

// A tester stays with the step that they have open. Otherwise they're at the first that they
// aren't past.
pub fn place_among(stops: [Stop]) -> Place {
  claim (result.status is :finished) == stops.all(stop => stop.stage == :past)
  claim (result.status is :reading) == stops.any(stop => is_open(stop.stage))

  // Nobody is offered a step early, or one that's held.
  claim if result.status is :ready {
    result.position < stops.size
      and stops[result.position].stage is none
      and not stops[result.position].is_held
      and every i in 0..result.position { stops[i].stage == :past }
  }

  if stops.find_where(stop => is_open(stop.stage)) is some(position) {
    return Place { position, status: :reading }
  }

  position = stops.find_where(stop => stop.stage != :past)
    else return Place { position: stops.size, status: :finished }

  if stops[position].stage is not none { return Place { position, status: :stopped } }
  Place { position, status: if stops[position].is_held { :held } else { :ready } }
}

pub fn place(db: State, guide_id: Str, guide: Guide, tester: Str) -> Place {
  place_among(guide.order.map(step_id => Stop {
    stage: db.sightings.get((guide_id, tester, step_id))?.stage,
    is_held: db.steps.get((guide_id, step_id))?.is_held == true,
  }))
}

// Whether a step is in the guide, and this tester is past every one that comes before it.
pub fn has_reached(db: State, guide_id: Str, guide: Guide, tester: Str, step_id: Str) -> Bool {
  position = guide.order.find(step_id) else return false
  guide.order[..position].all(id => db.sightings.get((guide_id, tester, id))?.stage == :past)
}

// Whether a step has been rewritten since this tester last opened it.
pub fn has_unread_rewrite(db: State, guide_id: Str, tester: Str, step_id: Str) -> Bool {
  sighting = db.sightings.get((guide_id, tester, step_id)) else return false
  db.steps.get((guide_id, step_id))?.version != sighting.version
}
