import server/saved_state
import ./drafting { empty_guide, words }

// A guide of two steps, which Ann is testing.
data Bench { db: State, tx: Tx, first: Text, second: Text }

fn bench() -> Bench {
  var db = empty_guide(), tx = saved_state.fake_tx("ann", Moment.epoch())
  first = drafting.add_step(edit db, edit tx, "g", words, Set())
  second = drafting.add_step(edit db, edit tx, "g", words, Set())
  Bench { db, tx, first, second }
}

fn Bench.open_first(edit self) { open(edit @db, "g", "ann", @first) }
fn Bench.open_second(edit self) { open(edit @db, "g", "ann", @second) }
fn Bench.rewrite_first(edit self) { drafting.rewrite(edit @db, "g", @first, words) }

fn Bench.log_first(edit self, outcome: Outcome, note: Note = "A note.") {
  log(edit @db, edit @tx, "g", "ann", @first, Report { outcome, note }, Moment.epoch())
}

// Each entry's version, and whether it was at first sight.
fn Bench.sights(self) -> List<(Int, Bool)> {
  @db.entries.all().values().map(entry => (entry.version, entry.is_first_sight))
}

test "the second step opens once the first is done, however that was" {
  var it = bench()
  expect it.open_second() fails e and e.message == "That isn't your next step."
  expect it.log_first(:worked) fails e and e.message == "You haven't opened that step."
  it.open_first()
  expect it.open_second() fails e and e.message == "First log the step that you have open."
  it.log_first(each(:worked, :guessed, :helped))
  expect it.log_first(:worked) fails e and e.message == "You're already past that step."
  it.open_second()
}

test "a stopped tester stays, and their second try isn't at first sight" {
  var it = bench()
  it.open_first()
  it.log_first(:stopped)
  expect it.open_second() fails e and e.message == "That isn't your next step."
  expect it.open_first() fails e and e.message == "You've already read this wording."
  it.log_first(:worked)
  expect it.sights() == [(1, true), (1, false)]
}

test "an entry is about the words that were opened, and a rewrite isn't at first sight" {
  var it = bench()
  it.open_first()
  it.rewrite_first()
  it.open_first()
  it.log_first(each(:worked, :stopped))
  it.open_first()
  it.log_first(:worked)
  expect it.sights() == [(1, true), (2, false)]
}

test "being stopped by a rewrite doesn't hold back someone who was past the step" {
  var it = bench()
  it.open_first()
  it.log_first(:worked)
  it.rewrite_first()
  it.open_first()
  it.log_first(:stopped)
  it.open_second()
}

test "trouble needs a note, and success doesn't" {
  var it = bench()
  it.open_first()
  expect it.log_first(each(:guessed, :helped, :stopped), note: " ") fails e and e.field == "note"
  it.log_first(:worked, note: "")
}
