// The state of a whole guide, for its writer: each step's lamp, and where each tester is.
import server/backend { User }
import ./access
import ./lamps { Lamp }
import ./records { Entry }
import ./state { State }
import ./testers { ListedTester }
import ./trouble { Trouble }

pub data Signal {
  key id: Text,
  number: Int,
  title: Text,
  version: Int,
  lamp: Lamp,
  is_held: Bool,
  passed_by: List<Text>,  // Those who passed the current wording at first sight.
  unspoiled: List<Text>,  // Those who still could.
  unseen_by: List<Text>,  // Those who still could after a rewrite, as they've never opened it.
  trouble: Trouble,
  trouble_score: Int,
}

// A tester, and the numbers of the steps that aren't green, but that they could turn green.
pub data Reserve { key id: Text, name: Text, steps: List<Int> }

// `testers` leaves out those who have been removed, though their entries still light the lamps.
pub data Board { signals: List<Signal>, testers: List<ListedTester>, reserves: List<Reserve> }

export query of(user: User, db: State, id: Text) -> Board {
  guide = access.written_guide(db, user, id)
  active = testers.listed(db, id, guide).filter(tester => not tester.is_removed)
  entries = db.entries.all().under(id).values()
  var signals = List<Signal>()
  for position, step_id in guide.order {
    step = db.steps.get((id, step_id)) else panic("each step in a guide's order is saved")
    logged = entries.filter(entry => entry.step == step_id)
    found = trouble.trouble(step.version, logged)
    signals.push(Signal {
      id: step_id,
      number: position + 1,
      title: access.wording(db, user, id, step_id, step.version).title,
      version: step.version,
      lamp: lamps.lamp(step.version, logged),
      is_held: step.is_held,
      passed_by: authors(db, id, logged.filter(entry => lamps.proves(entry, step.version))),
      unspoiled: unspoiled(db, id, step_id, step.version, active),
      unseen_by: unspoiled(db, id, step_id, step.version + 1, active),
      trouble: found,
      trouble_score: found.score(),
    })
  }

  Board { reserves: reserves(db, id, signals, active), signals, testers: active }
}

// Those who could turn the most lamps green come first.
fn reserves(db: State, guide_id: Str, signals: [Signal], among: [ListedTester]) -> List<Reserve> {
  unproved = signals.filter(signal => signal.lamp is not :green)
  everyone = among.map(tester => Reserve {
    id: tester.id,
    name: tester.name,
    steps: unproved
      .filter(
        signal => lamps.is_unspoiled(
          db.sightings.get((guide_id, tester.id, signal.id)),
          signal.version,
        )
      )
      .map(signal => signal.number),
  })

  everyone.filter(reserve => not reserve.steps.is_empty()).sorted_by(reserve => -reserve.steps.size)
}

fn authors(db: State, guide_id: Str, entries: [Entry]) -> List<Text> {
  entries.map(entry => testers.name_of(db, guide_id, entry.tester))
}

fn unspoiled(
  db: State,
  guide_id: Str,
  step_id: Str,
  version: Int,
  among: [ListedTester],
) -> List<Text> {
  among
    .filter(tester => lamps.is_unspoiled(db.sightings.get((guide_id, tester.id, step_id)), version))
    .map(tester => tester.name)
}
