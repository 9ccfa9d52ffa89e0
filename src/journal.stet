// The log, with each entry beside the words that its author read.
import calls
import server/backend { User }
import ./access
import ./progress
import ./records { Entry, Guide, Outcome, Wording }
import ./state { State }
import ./steps { Words }
import ./testers

pub data Line {
  key id: Text,
  tester: Text,
  step_id: Text,
  number: Int?,  // The step's place in the guide now, or none if it has been taken out.
  title: Text,   // As the tester read it.
  version: Int,
  is_current: Bool,  // Whether the step still has that wording.
  outcome: Outcome,
  is_first_sight: Bool,
  note: Text,
  at: Moment,
}

fn line(db: State, user: User, guide_id: Str, guide: Guide, id: Str, entry: Entry) -> Line {
  Line {
    id,
    tester: testers.name_of(db, guide_id, entry.tester),
    step_id: entry.step,
    number: guide.order.find(entry.step).map(position => position + 1),
    title: access.wording(db, user, guide_id, entry.step, entry.version).title,
    version: entry.version,
    is_current: db.steps.get((guide_id, entry.step))?.version == entry.version,
    outcome: entry.outcome,
    is_first_sight: entry.is_first_sight,
    note: access.note(db, user, guide_id, id),
    at: entry.at,
  }
}

pub data Latest { lines: List<Line>, has_more: Bool }

// Everyone's newest entries, for the writer.
export query latest(user: User, db: State, id: Text, only_trouble: Bool, count: Int) -> Latest {
  guide = access.written_guide(db, user, id)
  var lines = List<Line>()
  for row in db.entries.all().under(id).reversed() {
    entry = row.value()
    if only_trouble and entry.outcome is :worked { continue }
    if lines.size >= count { return Latest { lines, has_more: true } }
    lines.push(line(db, user, id, guide, row.key().1, entry))
  }

  Latest { lines, has_more: false }
}

pub data Version { key number: Int, words: Words, lines: List<Line> }

// Every wording that a step has had, with the newest first, and the entries on each in order.
export query history(user: User, db: State, id: Text, step_id: Text) -> List<Version> {
  guide = access.written_guide(db, user, id)
  step = db.steps.get((id, step_id)) else fail calls.not_found("This guide has no such step.")
  rows = db.entries.all().under(id).to_list().filter(((_, entry)) => entry.step == step_id)
  lines = rows.map(((key, entry)) => line(db, user, id, guide, key.1, entry))
  var versions = List<Version>()
  for number in reverse 1..=step.version {
    Wording { title, instructions } = access.wording(db, user, id, step_id, number)
    versions.push(Version {
      number,
      words: Words { title, instructions },
      lines: lines.filter(it => it.version == number),
    })
  }

  versions
}

// Only the newest entry on a step offers its rewrite.
pub data OwnLine { line: Line, instructions: Text, offers_rewrite: Bool }

// A tester's own entries, with the newest first.
export query own(user: User, db: State, id: Text) -> List<OwnLine> {
  guide = access.tested_guide(db, user, id)
  var lines = List<OwnLine>()
  for row in db.entries.all().under(id).reversed() {
    entry = row.value()
    if entry.tester != user.id { continue }
    offers_rewrite = guide.order.has(entry.step)
      and progress.has_unread_rewrite(db, id, user.id, entry.step)
      and lines.all(newer => newer.line.step_id != entry.step)
    lines.push(OwnLine {
      line: line(db, user, id, guide, row.key().1, entry),
      instructions: access.wording(db, user, id, entry.step, entry.version).instructions,
      offers_rewrite,
    })
  }

  lines
}
