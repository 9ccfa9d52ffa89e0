// Who may see and do what. Queries and mutations get their rows from these functions, and don't
// test the user themselves.
import calls
import server/backend { User }
import server/private_rows
import ./meaning { is_let_in, note_of, words_at }
import ./records { Guide, Wording }
import ./state { State }

// The guides that `user` writes, by id, with the newest first.
pub fn written_guides(db: State, user: User) -> List<(Text, Guide)> {
  db.guides.all_with_key(it => it.writer, user.id).to_list().reversed()
}

// The guides that `user` tests, in the same way.
pub fn tested_guides(db: State, user: User) -> List<(Text, Guide)> {
  rows = db.testers.all_with_key(it => it.user, user.id).to_list().reversed()
  rows
    .filter(((_, tester)) => not tester.is_removed)
    .map(((key, _)) => (copy key.0, tested_guide(db, user, key.0)))
}

// Returns the guide if `user` is its writer. Anyone else can't tell that it exists.
pub fn written_guide(db: State, user: User, id: Str) -> Guide {
  claim succeeds == (db.guides.row(id)?.writer == user.id)

  if db.guides.get(id) is some(guide) and guide.writer == user.id { return guide }
  fail no_such_guide()
}

// Returns the guide if `user` is one of its testers, and hasn't been removed.
pub fn tested_guide(db: State, user: User, id: Str) -> Guide {
  claim succeeds == (db.guides.has(id) and db.testers.row((id, user.id))?.is_removed == false)

  if db.testers.get((id, user.id))?.is_removed != false { fail no_such_guide() }
  db.guides.get(id) else fail no_such_guide()
}

// Refuses to let anyone join, open a step or log one while the testing is closed.
pub fn check_open(guide: Guide) {
  if guide.is_closed {
    fail calls.forbidden("The writer has closed this guide's testing.")
  }
}

// Returns the guide that a link leads to, and its id.
pub fn invited_guide(db: State, user: User, code: Str) -> (Text, Guide) {
  (id, guide) = db.guides.find(it => it.invitation, code)
    else fail calls.not_found("That link doesn't work. Ask the guide's writer for a new one.")
  if db.testers.get((id, user.id))?.is_removed == true {
    fail calls.forbidden("The writer has taken you off this guide.")
  }

  check_open(guide)
  (id, guide)
}

// This is the only way to a step's words. A tester can get any version from the first that they
// opened to the last, even one that they skipped.
pub fn wording(db: State, user: User, guide_id: Str, step_id: Str, version: Int) -> Wording {
  // A removed tester still has their sightings, so call `written_guide` or `tested_guide` first.
  proved require is_let_in(db, guide_id, user.id)
  claim if succeeds {
    db.guides.row(guide_id)?.writer == user.id
      or (db.sightings.row((guide_id, user.id, step_id)) is some(seen)
        and seen.first_version <= version <= seen.version)
  }

  claim if succeeds { words_at(db, guide_id, step_id, version) == result }

  is_writer = db.guides.get(guide_id)?.writer == user.id
  has_opened = db.sightings.get((guide_id, user.id, step_id)) is some(sighting)
    and sighting.first_version <= version <= sighting.version
  if not (is_writer or has_opened) { fail calls.not_found() }

  stored = db.wordings.get((guide_id, step_id, version)) else fail calls.not_found()
  copy (stored.read(private_rows.read_as(guide_id)) else fail calls.not_found())
}

// This is the only way to a note, which is for its author and the guide's writer.
pub fn note(db: State, user: User, guide_id: Str, entry_id: Str) -> Text {
  // A removed tester still owns their notes, so call `written_guide` or `tested_guide` first.
  proved require is_let_in(db, guide_id, user.id)
  claim if succeeds {
    db.guides.row(guide_id)?.writer == user.id
      or db.notes.row((guide_id, entry_id))?.owner == user.id
  }

  claim if succeeds {
    note_of(db, guide_id, entry_id) is some(saved) and saved == result
  }

  stored = db.notes.get((guide_id, entry_id)) else fail calls.not_found()
  owner = if db.guides.get(guide_id)?.writer == user.id { stored.owner } else { user.id }
  copy (stored.read(private_rows.read_as(owner)) else fail calls.not_found())
}

fn no_such_guide() -> calls.CallError {
  calls.not_found("That guide doesn't exist, or isn't open to you.")
}
