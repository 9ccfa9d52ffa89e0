// A tester's way through a guide. A query can't record that it showed something, so a step's words
// are only sent once `open` has saved a sighting.
import calls { Seen }
import server/backend { Tx, User }
import server/private_rows { Private }
import ./access
import ./account
import ./meaning {
  has_fresh_pass, is_fresh, is_let_in, is_tester, lamp_of, may_open, may_test, words_at,
}
import ./progress { Place }
import ./reading { Report }
import ./records { Guide, Outcome, Sighting }
import ./state { State }
import ./validity { has_open, is_valid }

// What an entry is about. The page sends this back, so that a tab that has fallen behind can't log
// the same try twice, or attach its entry to words that it doesn't show.
pub data Turn { step_id: Text, version: Int, entry_count: Int }

pub data OpenStep { turn: Turn, title: Text, instructions: Text, has_rewrite: Bool }

pub data Walk {
  title: Text,
  briefing: Text,
  writer: Text,
  is_closed: Bool,
  step_count: Int,
  place: Place,
  step_id: Text?,        // The step at their place, unless they've finished.
  open_step: OpenStep?,  // The same one, if they've opened it.
}

export query current(user: User, db: State, id: Text) -> Walk {
  claim if succeeds { is_tester(db, id, user.id) }

  // They're shown the version that they opened, which is the one that their entry will be about.
  claim if succeeds and result.open_step is some(shown) {
    db.sightings.row((id, user.id, shown.turn.step_id))?.version == shown.turn.version
      and words_at(db, id, shown.turn.step_id, shown.turn.version) is some(words)
      and (shown.title, shown.instructions) == (words.title, words.instructions)
  }

  guide = access.tested_guide(db, user, id)
  place = progress.place(db, id, guide, user.id)
  step_id = guide.order.get(place.position)
  Walk {
    title: guide.title,
    briefing: guide.briefing,
    writer: account.name_of(db, guide.writer),
    is_closed: guide.is_closed,
    step_count: guide.order.size,
    place,
    step_id,
    open_step: if step_id is some(step) { open_step(db, user, id, step) } else { none },
  }
}

fn open_step(db: State, user: User, guide_id: Str, step_id: Str) -> OpenStep? {
  proved require is_let_in(db, guide_id, user.id)

  sighting = try db.sightings.get((guide_id, user.id, step_id))
  wording = access.wording(db, user, guide_id, step_id, sighting.version)
  OpenStep {
    turn: turn(step_id, sighting),
    title: wording.title,
    instructions: wording.instructions,
    has_rewrite: progress.has_unread_rewrite(db, guide_id, user.id, step_id),
  }
}

fn turn(step_id: Str, sighting: Sighting) -> Turn {
  Turn { step_id, version: sighting.version, entry_count: sighting.entry_count }
}

export mutation open(user: User, edit db: State, id: Text, step_id: Text) {
  claim succeeds == (may_test(old db, id, user.id) and may_open(old db, id, user.id, step_id))
  claim if succeeds { has_open(db, id, user.id, step_id) }

  // Looking at a step lights no lamp, and doesn't spoil anyone for the words that they're shown.
  claim every key: (Text, Text) { lamp_of(db, key.0, key.1) == lamp_of(old db, key.0, key.1) }
  claim if is_valid(old db) {
    is_valid(db) and is_fresh(db, id, user.id, step_id) == is_fresh(old db, id, user.id, step_id)
  }

  access.check_open(access.tested_guide(db, user, id))
  reading.open(edit db, id, user.id, step_id)
}

export mutation log(
  user: User,
  edit db: State,
  edit tx: Tx,
  id: Text,
  seen: Seen<Turn>,
  report: Report,
) {
  // It's accepted exactly if it's about the try that they're on, any trouble has a note, and it
  // doesn't just repeat a stop after 20 tries.
  claim succeeds
    == (may_test(old db, id, user.id)
      and (old db).sightings.row((id, user.id, seen.value.step_id)) is some(was)
      and was.stage is not :past
      and was.version == seen.value.version
      and was.entry_count == seen.value.entry_count
      and (report.outcome is :worked or not report.note.is_blank())
      and not (was.stage is :stopped and report.outcome is :stopped and was.entry_count >= 20))

  // What's saved is what they sent, about the version that their screen showed.
  claim if succeeds {
    any key: (Text, Text) {
      key.0 == id
        and (old db).entries.row(key) is none
        and db.entries.row(key) is some(entry)
        and (entry.tester, entry.outcome) == (user.id, report.outcome)
        and (entry.step, entry.version) == (seen.value.step_id, seen.value.version)
        and db.notes.row(key) == Private(user.id, report.note)
    }
  }

  claim if succeeds and is_valid(old db) {
    has_fresh_pass(db, id, seen.value.step_id)
      == (has_fresh_pass(old db, id, seen.value.step_id)
        or (report.outcome is :worked and is_fresh(old db, id, user.id, seen.value.step_id)))
  }

  access.check_open(access.tested_guide(db, user, id))
  step_id = seen.value.step_id
  if db.sightings.get((id, user.id, step_id)) is some(sighting) {
    message = "You've moved on in another tab, so this entry wasn't saved."
    seen.check_unchanged(turn(step_id, sighting), message: message)
  }

  at = tx.now
  reading.log(edit db, edit tx, id, user.id, step_id, report, at)
}
