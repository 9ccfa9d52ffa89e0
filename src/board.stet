// The state of a whole guide, for its writer: each step's lamp, and where each tester is.
import server/backend { User }
import ../share/lamp_colors { Lamp }
import ./access
import ./lamps
import ./meaning { is_fresh, is_let_in, is_tester, lamp_of, was_read_cold }
import ./records { Entry, Tester }
import ./state { State }
import ./testers { ListedTester }
import ./trouble { Trouble }
import ./validity { is_valid }

pub data Signal {
  key id: Text,
  number: Int,
  title: Text,
  version: Int,
  lamp: Lamp,
  is_held: Bool,
  passed_by: List<Text>,  // Those who passed the current wording at first sight.
  unspoiled: List<Text>,  // Those who still could.
  unseen_by: List<Text>,  // Those who still could after a rewrite, as they've never seen it.
  trouble: Trouble,
  trouble_score: Int,
}

// A tester, and the numbers of the steps that aren't green, but that they could turn green.
pub data Reserve { key id: Text, name: Text, steps: List<Int> }

// `testers` leaves out those who have been removed, though their entries still light the lamps.
pub data Board { signals: List<Signal>, testers: List<ListedTester>, reserves: List<Reserve> }

export query of(user: User, db: State, id: Text) -> Board {
  claim if succeeds {
    db.guides.row(id) is some(saved)
      and saved.writer == user.id
      and result.signals.size == saved.order.size
      and every i, signal in result.signals {
        signal.id == saved.order[i] and signal.number == i + 1
      }
  }

  claim if succeeds {
    every signal in result.signals { signal.lamp == lamp_of(db, id, signal.id) }
  }

  // The writer is never told to ship a step that only spoiled readers have passed.
  claim if succeeds and is_valid(db) {
    every signal in result.signals {
      if signal.lamp is :green { was_read_cold(db, id, signal.id) }
    }
  }

  // It lists every tester who hasn't been removed, and nobody else.
  claim if succeeds {
    (every it in result.testers { db.testers.row((id, it.id)) == Tester { name: it.name } })
      and every who: Text {
        if is_tester(db, id, who) { result.testers.any(it => it.id == who) }
      }
  }

  claim if succeeds {
    every signal in result.signals {
      signal.unspoiled == fresh_names(db, id, signal.id, result.testers)
    }
  }

  claim if succeeds {
    every it in result.reserves { db.testers.row((id, it.id)) == Tester { name: it.name } }
  }

  // Someone is offered for a step exactly when it isn't green, and they're fresh for it.
  claim if succeeds {
    every tester in result.testers {
      every signal in result.signals {
        is_offered(result.reserves, tester.id, signal.number)
          == (signal.lamp is not :green and is_fresh(db, id, tester.id, signal.id))
      }
    }
  }

  guide = access.written_guide(db, user, id)
  active = testers.listed(db, id, guide).filter(tester => not tester.is_removed)
  entries = db.entries.all().under(id).values()
  var signals = List<Signal>()
  for position, step_id in guide.order {
    invariant signals.size == position
    invariant every i, signal in signals { signal.id == guide.order[i] and signal.number == i + 1 }
    invariant every signal in signals { signal.lamp == lamp_of(db, id, signal.id) }
    invariant every signal in signals {
      signal.unspoiled == fresh_names(db, id, signal.id, active)
        and db.steps.row((id, signal.id))?.version == signal.version
    }

    signals.push(signal_of(db, user, id, step_id, position + 1, entries, active))
  }

  Board { reserves: reserves(db, id, signals, active), signals, testers: active }
}

// `entries` are the whole guide's.
fn signal_of(
  db: State,
  user: User,
  guide_id: Text,
  step_id: Text,
  number: Int,
  entries: [Entry],
  active: [ListedTester],
) -> Signal {
  proved require is_let_in(db, guide_id, user.id)
  proved require are_all_entries(db, guide_id, entries)
  claim if succeeds { result.id == step_id and result.number == number }
  claim if succeeds { result.lamp == lamp_of(db, guide_id, step_id) }
  claim if succeeds {
    result.unspoiled == fresh_names(db, guide_id, step_id, active)
  }

  claim if succeeds { db.steps.row((guide_id, step_id))?.version == result.version }

  step = db.steps.get((guide_id, step_id)) else panic("each step in a guide's order is saved")
  logged = entries.filter(entry => entry.step == step_id)
  found = trouble.trouble(step.version, logged)
  Signal {
    id: step_id,
    number,
    title: access.wording(db, user, guide_id, step_id, step.version).title,
    version: step.version,
    lamp: lamps.lamp(step.version, logged),
    is_held: step.is_held,
    passed_by: authors(db, guide_id, logged.filter(entry => lamps.proves(entry, step.version))),
    unspoiled: unspoiled(db, guide_id, step_id, step.version, active),
    unseen_by: unspoiled(db, guide_id, step_id, step.version + 1, active),
    trouble: found,
    trouble_score: found.score(),
  }
}

pub spec fn fresh_names(db: State, guide_id: Text, step_id: Text, among: [ListedTester]) -> [Text] {
  among.filter(tester => is_fresh(db, guide_id, tester.id, step_id)).map(tester => tester.name)
}

pub spec fn is_offered(reserves: [Reserve], tester: Text, number: Int) -> Bool {
  any reserve in reserves { reserve.id == tester and reserve.steps.has(number) }
}

spec fn are_all_entries(db: State, guide_id: Text, entries: [Entry]) -> Bool {
  (every entry in entries {
    any key: (Text, Text) { key.0 == guide_id and db.entries.row(key) == entry }
  })
    and every key: (Text, Text) {
      if key.0 == guide_id and db.entries.row(key) is some(entry) { entries.has(entry) }
    }
}

// Those who could turn the most lamps green come first.
fn reserves(db: State, guide_id: Str, signals: [Signal], among: [ListedTester]) -> List<Reserve> {
  proved require every i, signal in signals {
    signal.number == i + 1 and db.steps.row((guide_id, signal.id))?.version == signal.version
  }

  claim every tester in among {
    every signal in signals {
      is_offered(result, tester.id, signal.number)
        == (signal.lamp is not :green and is_fresh(db, guide_id, tester.id, signal.id))
    }
  }

  claim every reserve in result {
    among.any(it => it.id == reserve.id and it.name == reserve.name)
  }

  unproved = signals.filter(signal => signal.lamp is not :green)
  everyone = among.map(tester => Reserve {
    id: tester.id,
    name: tester.name,
    steps: fresh_steps(db, guide_id, tester.id, unproved),
  })

  prove every reserve in everyone {
    every signal in signals {
      reserve.steps.has(signal.number)
        == (signal.lamp is not :green and is_fresh(db, guide_id, reserve.id, signal.id))
    }
  }

  everyone.filter(reserve => not reserve.steps.is_empty()).sorted_by(reserve => -reserve.steps.size)
}

fn fresh_steps(db: State, guide_id: Str, tester_id: Str, signals: [Signal]) -> List<Int> {
  claim every number: Int {
    result.has(number) == any signal in signals {
      signal.number == number
        and db.old_readers.row((guide_id, signal.id, tester_id)) is none
        and lamps.is_unspoiled(db.sightings.row((guide_id, tester_id, signal.id)), signal.version)
    }
  }

  signals
    .filter(signal => is_unspoiled(db, guide_id, tester_id, signal.id, signal.version))
    .map(signal => signal.number)
}

fn authors(db: State, guide_id: Str, entries: [Entry]) -> List<Text> {
  entries.map(entry => testers.name_of(db, guide_id, entry.tester))
}

fn unspoiled(
  db: State,
  guide_id: Str,
  step_id: Str,
  version: Int,
  among: [ListedTester],
) -> List<Text> {
  among
    .filter(tester => is_unspoiled(db, guide_id, tester.id, step_id, version))
    .map(tester => tester.name)
}

fn is_unspoiled(db: State, guide_id: Str, tester_id: Str, step_id: Str, version: Int) -> Bool {
  lamps.is_unspoiled(db.sightings.get((guide_id, tester_id, step_id)), version)
    and not db.old_readers.has((guide_id, step_id, tester_id))
}
