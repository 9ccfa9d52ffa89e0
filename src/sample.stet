// Gives a writer a guide that's partway through its testing, to look around in.
import calls
import server/backend { Tx, User }
import ./access
import ./drafting
import ./reading { Report }
import ./records { Guide, Tester }
import ./rules { made_up_prefix }
import ./sample_story { Event }
import ./state { State }
import ./validity { is_valid }

// The story is played through the same code as real testers use, so its lamps are honest.
export mutation load(user: User, edit db: State, edit tx: Tx) -> Text {
  if access.written_guides(db, user).any(((_, guide)) => guide.is_sample and not guide.is_closed) {
    fail calls.invalid("You already have a sample guide. Close its testing if you want a new one.")
  }

  id = tx.new_id()
  db.guides.insert(id, Guide {
    writer: user.id,
    title: sample_story.title,
    briefing: sample_story.briefing,
    invitation: tx.new_id(),
    is_sample: true,
  })

  step_ids = drafting.add_steps(edit db, edit tx, user, id, sample_story.steps)
  for i, name in sample_story.testers { db.testers.insert((id, tester_id(i)), Tester { name }) }
  for i, event in sample_story.events {
    invariant if is_valid(old db) { is_valid(db) }
    invariant has_only_made_up_history(old db, db, id)

    at = tx.now - 2m * (sample_story.events.size - i)
    act_out(edit db, edit tx, id, step_ids, event, at)
  }

  id
}

fn act_out(edit db: State, edit tx: Tx, guide_id: Str, step_ids: [Text], event: Event, at: Moment) {
  claim if is_valid(old db) { is_valid(db) }
  claim has_only_made_up_history(old db, db, guide_id)

  match event {
    :opens(tester, step) => reading.open(edit db, guide_id, tester_id(tester), step_ids[step - 1])
    :tries(tester, step, outcome, note) => {
      (who, step_id) = (tester_id(tester), step_ids[step - 1])
      reading.open(edit db, guide_id, who, step_id)
      reading.log(edit db, edit tx, guide_id, who, step_id, Report { outcome, note }, at)
    }
    :rewrites(step, wording) => drafting.rewrite(edit db, guide_id, step_ids[step - 1], wording)
    :holds(step) =>
      _ = db.steps.update((guide_id, step_ids[step - 1]), row => { row.is_held = true })
  }
}

fn tester_id(number: Int) -> Text {
  claim result.starts_with(made_up_prefix)

  "{made_up_prefix}{number}"
}

// Whether every entry and sighting that has changed is a made-up tester's, in this guide.
spec fn has_only_made_up_history(was: State, now: State, guide_id: Str) -> Bool {
  (every key: (Text, Text) {
    now.entries.row(key) == was.entries.row(key)
      or (key.0 == guide_id
        and now.entries.row(key) is some(entry)
        and entry.tester.starts_with(made_up_prefix))
  })
    and every key: (Text, Text, Text) {
      now.sightings.row(key) == was.sightings.row(key)
        or (key.0 == guide_id and key.1.starts_with(made_up_prefix))
    }
}
