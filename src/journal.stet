// The log, with each entry beside the words that its author read.
import calls
import server/backend { User }
import server/store
import ./access
import ./meaning { is_let_in, note_of, words_at }
import ./progress
import ./records { Entry, Guide, Outcome }
import ./state { State }
import ./steps { Words }
import ./testers

pub data Line {
  key id: Text,
  tester: Text,
  step_id: Text,
  number: Int?,  // The step's place in the guide now, or none if it has been taken out.
  title: Text,   // As the tester read it.
  version: Int,
  is_current: Bool,  // Whether the step still has that wording.
  outcome: Outcome,
  is_first_sight: Bool,
  note: Text,
  at: Moment,
}

// Whether it's a saved entry, under its author's name and beside the title that they read.
pub spec fn is_true(db: State, guide_id: Text, shown: Line) -> Bool {
  db.entries.row((guide_id, shown.id)) is some(entry)
    and (shown.step_id, shown.version) == (entry.step, entry.version)
    and (shown.outcome, shown.is_first_sight) == (entry.outcome, entry.is_first_sight)
    and db.testers.row((guide_id, entry.tester))?.name == shown.tester
    and words_at(db, guide_id, entry.step, entry.version) is some(words)
    and words.title == shown.title
    and note_of(db, guide_id, shown.id) is some(note)
    and note == shown.note
}

fn line(db: State, user: User, guide_id: Str, guide: Guide, id: Str, entry: Entry) -> Line {
  proved require is_let_in(db, guide_id, user.id)
  claim if succeeds and db.entries.row((guide_id, id)) == entry {
    result.id == id and is_true(db, guide_id, result)
  }

  Line {
    id,
    tester: testers.name_of(db, guide_id, entry.tester),
    step_id: entry.step,
    number: guide.order.find(entry.step).map(position => position + 1),
    title: access.wording(db, user, guide_id, entry.step, entry.version).title,
    version: entry.version,
    is_current: db.steps.get((guide_id, entry.step))?.version == entry.version,
    outcome: entry.outcome,
    is_first_sight: entry.is_first_sight,
    note: access.note(db, user, guide_id, id),
    at: entry.at,
  }
}

pub data Latest { lines: List<Line>, has_more: Bool }

// Everyone's newest entries, for the writer.
export query latest(user: User, db: State, id: Text, only_trouble: Bool, count: Int) -> Latest {
  claim if succeeds {
    every it in result.lines { is_true(db, id, it) }
  }

  claim if succeeds { result.lines.size <= max(count, 0) }

  guide = access.written_guide(db, user, id)
  var lines = List<Line>()
  for row in db.entries.all().under(id).reversed() {
    entry = row.value()
    if only_trouble and entry.outcome is :worked { continue }
    if lines.size >= count { return Latest { lines, has_more: true } }
    lines.push(line(db, user, id, guide, row.key().1, entry))
  }

  Latest { lines, has_more: false }
}

pub data Version { key number: Int, words: Words, lines: List<Line>, has_more: Bool }

pub spec fn is_true_version(db: State, guide_id: Text, step_id: Text, shown: Version) -> Bool {
  words_at(db, guide_id, step_id, shown.number) is some(words)
    and (shown.words.title, shown.words.instructions) == (words.title, words.instructions)
    and every it in shown.lines {
      is_true(db, guide_id, it) and (it.step_id, it.version) == (step_id, shown.number)
    }
}

// Every wording that a step has had, with the newest first, and the last `count` entries on each
// in order.
export query history(user: User, db: State, id: Text, step_id: Text, count: Size) -> List<Version> {
  claim if succeeds {
    every version in result { is_true_version(db, id, step_id, version) }
  }

  // However much the testers log, it's the writer who decides how much is sent.
  claim if succeeds {
    every version in result { version.lines.size <= count }
  }

  guide = access.written_guide(db, user, id)
  step = db.steps.get((id, step_id)) else fail calls.not_found("This guide has no such step.")
  rows = db.entries.all().under(id).to_list().filter(((_, entry)) => entry.step == step_id)
  var versions = List<Version>()
  for number in reverse 1..=step.version {
    invariant every version in versions { is_true_version(db, id, step_id, version) }
    invariant every version in versions { version.lines.size <= count }

    logged = rows.filter(((_, entry)) => entry.version == number)
    newest = logged[max(logged.size - count, 0)..]
    prove every (key, entry) in newest {
      db.entries.row((id, key.1)) == entry and (entry.step, entry.version) == (step_id, number)
    }

    lines = newest.map(((key, entry)) => line(db, user, id, guide, key.1, entry))
    prove every it in lines {
      is_true(db, id, it) and (it.step_id, it.version) == (step_id, number)
    }

    versions.push(Version {
      number,
      words: Words.of(access.wording(db, user, id, step_id, number)),
      lines,
      has_more: logged.size > count,
    })
  }

  versions
}

// Only the newest entry on a step offers its rewrite.
pub data OwnLine { line: Line, instructions: Text, offers_rewrite: Bool }

pub spec fn is_own_line(db: State, guide_id: Text, user: Text, shown: OwnLine) -> Bool {
  is_true(db, guide_id, shown.line)
    and db.entries.row((guide_id, shown.line.id))?.tester == user
    and words_at(db, guide_id, shown.line.step_id, shown.line.version) is some(words)
    and words.instructions == shown.instructions
}

// A tester's own entries, with the newest first.
export query own(user: User, db: State, id: Text) -> List<OwnLine> {
  claim if succeeds {
    every it in result { is_own_line(db, id, user.id, it) }
  }

  _ = access.tested_guide(db, user, id)
  rows = entries_by(db.entries, id, user.id)
  rows.map(((key, entry)) => own_line(db, user, id, key.1, entry, is_newest(rows, key, entry.step)))
}

// It's given only this table, so a proof can tell that no wording or note affects which it finds.
fn entries_by(
  entries: store.Table<(Text, Text), Entry>,
  guide_id: Text,
  tester: Text,
) -> List<((Text, Text), Entry)> {
  claim every (key, entry) in result {
    key.0 == guide_id and entries.row(key) == entry and entry.tester == tester
  }

  entries.all().under(guide_id).reversed().to_list().filter(((_, entry)) => entry.tester == tester)
}

fn is_newest(rows: [((Text, Text), Entry)], key: (Text, Text), step_id: Str) -> Bool {
  rows.all(((other_key, other)) => other.step != step_id or other_key <= key)
}

fn own_line(
  db: State,
  user: User,
  guide_id: Str,
  id: Str,
  entry: Entry,
  is_newest_on_step: Bool,
) -> OwnLine {
  claim if succeeds and db.entries.row((guide_id, id)) == entry {
    is_own_line(db, guide_id, entry.tester, result)
  }

  guide = access.tested_guide(db, user, guide_id)
  OwnLine {
    line: line(db, user, guide_id, guide, id, entry),
    instructions: access.wording(db, user, guide_id, entry.step, entry.version).instructions,
    offers_rewrite: is_newest_on_step
      and progress.has_unread_rewrite(db, guide_id, user.id, entry.step)
      and progress.has_reached(db, guide_id, guide, user.id, entry.step),
  }
}
