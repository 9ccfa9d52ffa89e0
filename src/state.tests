// These tests break each rule in `State.rules` on purpose. The mutations never do, so nothing else
// would notice if a rule were weakened or removed.
import ./records { Stage }

// Wren's guide has the steps a, b and c. Ann is past a, which has since been rewritten. Bo is
// reading the rewrite, Cy hasn't begun, and Di has been removed.
fn fixture() -> State {
  var db = State {}
  db.guides.insert("g", guide_by("wren"))
  for step in ["a", "b", "c"] { put_version(edit db, step, 1) }
  put_version(edit db, "a", 2)
  for name in ["ann", "bo", "cy", "di"] {
    db.testers.insert(("g", name), Tester { name, is_removed: name == "di" })
  }

  db.sightings.insert(("g", "ann", "a"), Sighting { ..seen(1), stage: :past, entry_count: 1 })
  db.sightings.insert(("g", "bo", "a"), seen(2))
  db
}

fn seen(version: Int) -> Sighting { Sighting { first_version: version, version } }

fn guide_by(writer: Str) -> Guide {
  Guide { writer, title: "Install", briefing: "", invitation: writer, order: ["a", "b", "c"] }
}

fn put_version(edit db: State, step: Str, version: Int, title: records.Title = "Unpack") {
  db.steps.put(("g", step), Step { version })
  db.wordings.put(("g", step, version), Private("g", Wording { title, instructions: "Do it." }))
}

// Returns the name of the rule that stops `user` from making this edit, or "" if none does.
fn broken_by(
  user: Str,
  role: Int = 0,
  before: State = fixture(),
  make_edit: fn(edit State),
) -> Text {
  var after = copy before, tx = saved_state.fake_tx(user, Moment.epoch(), role)
  make_edit(edit after)
  saved_state.run_rules(before, after, edit tx)
  if tx.broken_rule is some(rule) { "{rule.text()}" } else { "" }
}

test "only staff can set someone else's name" {
  expect broken_by("ann", db => db.names.put("ann", "Ann")) == ""
  expect broken_by("bo", db => db.names.put("ann", "Ann")).contains("only staff")
  expect broken_by("bo", Role.staff.rank(), db => db.names.put("ann", "Ann")) == ""
}

test "only its writer changes a guide" {
  rule = "only its writer changes a guide"
  expect broken_by("bo", db => db.guides.put("new", guide_by("bo"))) == ""
  expect broken_by("bo", db => db.guides.put("new", guide_by("wren"))) == rule
  expect broken_by(each("wren", "bo"), db => db.guides.put("g", guide_by("bo"))) == rule
  expect broken_by(each("wren", "bo"), db => db.guides.remove("g")) == rule
  expect broken_by("wren", db => put_version(edit db, "b", 2)) == ""
  expect broken_by("bo", db => put_version(edit db, "b", 2)) == rule
}

test "a wording is never changed or removed" {
  rule = "a wording is never changed or removed"
  expect broken_by("wren", db => put_version(edit db, "b", 1, title: "Unzip")) == rule
  expect broken_by("wren", db => db.wordings.remove(("g", "a", 1))) == rule
}

test "a step's version only goes up" {
  rule = "a step's version only goes up"
  expect broken_by("wren", db => put_version(edit db, "a", 1)) == rule
  expect broken_by("wren", db => db.steps.remove(("g", "a"))) == rule
  expect broken_by("wren", db => db.steps.put(("g", "b"), Step { version: 2 })) == rule
}

test "a step that's taken out isn't put back" {
  shorter = Guide { ..guide_by("wren"), order: ["c", "b"] }
  expect broken_by("wren", it => it.guides.put("g", shorter)) == ""

  var db = fixture()
  db.guides.put("g", shorter)
  expect broken_by("wren", before: db, it => it.guides.put("g", guide_by("wren")))
    == "a step that's taken out isn't put back"
  expect broken_by("wren", before: db, it => {
    put_version(edit it, "d", 1)
    it.guides.put("g", Guide { ..guide_by("wren"), order: ["b", "d", "c"] })
  }) == ""
}

test "only the writer changes who tests, and isn't one of them" {
  rule = "only the writer changes who tests, and isn't one of them"
  tester = Tester { name: "di" }
  expect broken_by("ed", db => db.testers.put(("g", "ed"), tester)) == ""
  expect broken_by("wren", db => db.testers.put(("g", "di"), tester)) == ""
  expect broken_by("di", db => db.testers.put(("g", "di"), tester)) == rule
  expect broken_by("wren", db => db.testers.put(("g", each("wren", "ed")), tester)) == rule
  expect broken_by("wren", db => db.testers.put(("g", "ann"), tester)) == rule  // It's Di's name.
  expect broken_by("wren", db => db.testers.remove(("g", "ann"))) == rule
}

test "what someone has seen is never forgotten" {
  rule = "what someone has seen is never forgotten"
  user = each("ann", "wren")
  key: (Text, Text, Text) = ("g", "ann", "a")
  expect broken_by(user, db => db.sightings.remove(key)) == rule
  expect broken_by(user, db => db.sightings.put(key, Sighting { ..seen(2), entry_count: 1 }))
    == rule
  expect broken_by(user, db => db.sightings.put(key, seen(1))) == rule
}

test "who already knew a step is settled as it's added" {
  rule = "who already knew a step is settled as it's added"
  key: (Text, Text, Text) = ("g", "d", "ann")
  var added = fixture()
  put_version(edit added, "d", 1)
  added.old_readers.put(key, OldReader {})
  expect broken_by("wren", db => db = copy added) == ""

  user = each("ann", "wren")
  expect broken_by(user, before: added, db => db.old_readers.remove(key)) == rule
  expect broken_by(user, db => db.old_readers.put(("g", each("b", "d"), "ann"), OldReader {}))
    == rule
}

test "a step is only opened in its turn" {
  rule = "a step is only opened in its turn"
  expect broken_by("ann", db => db.sightings.put(("g", "ann", "b"), seen(1))) == ""
  expect broken_by("ann", db => db.sightings.put(("g", "ann", "c"), seen(1))) == rule
  expect broken_by("bo", db => db.sightings.put(("g", "bo", "b"), seen(1))) == rule
  expect broken_by("wren", db => db.sightings.put(("g", "ann", "b"), seen(1))) == rule

  expect broken_by("cy", db => db.sightings.put(("g", "cy", "a"), seen(2))) == ""
  expect broken_by("cy", db => db.sightings.put(("g", "cy", "a"), seen(each(1, 3)))) == rule
  outsider = each("di", "ed", "wren")
  expect broken_by(outsider, db => db.sightings.put(("g", outsider, "a"), seen(2))) == rule

  var held = fixture()
  held.steps.put(("g", "b"), Step { version: 1, is_held: true })
  expect broken_by("ann", before: held, db => db.sightings.put(("g", "ann", "b"), seen(1))) == rule

  var moved = fixture()
  moved.guides.put("g", Guide { ..guide_by("wren"), order: ["c", "a", "b"] })
  expect broken_by("ann", before: moved, db => db.sightings.put(("g", "ann", "a"), anns_return))
    == rule
}

test "testers move themselves, unless the writer waves them on" {
  rule = "testers move themselves, unless the writer waves them on"
  key: (Text, Text, Text) = ("g", "bo", "a")
  past = Sighting { ..seen(2), stage: :past, entry_count: 1 }
  expect broken_by("wren", db => db.sightings.put(key, past)) == rule

  var stopped = fixture()
  stopped.sightings.put(key, Sighting { ..past, stage: :stopped })
  expect broken_by("wren", before: stopped, db => db.sightings.put(key, past)) == ""
  expect broken_by("ann", before: stopped, db => db.sightings.put(key, past)) == rule
}

// Bo's entry on the rewrite of a, which is the first that he has seen of it.
const bos_entry = Entry {
  tester: "bo",
  step: "a",
  version: 2,
  outcome: :worked,
  is_first_sight: true,
  at: Moment.epoch(),
}

fn put_entry(edit db: State, entry: Entry, id: Str = "1", note: Note = "") {
  db.entries.put(("g", id), entry)
  db.notes.put(("g", id), Private(entry.tester, note))
  _ = db.sightings.update(("g", entry.tester, entry.step), row => {
    row.entry_count += 1
    row.stage = if entry.outcome is :stopped { :stopped } else { :past }
  })
}

const unearned = "a tester only moves by an entry, a rewrite or a wave"

// The fixture, with Bo stopped by the rewrite of a.
fn bo_stopped() -> State {
  var db = fixture()
  put_entry(edit db, Entry { ..bos_entry, outcome: :stopped })
  db
}

fn put_stage(edit db: State, tester: Str, stage: Stage) {
  _ = db.sightings.update(("g", tester, "a"), row => { row.stage = stage })
}

test "a tester doesn't get past a step without an entry that says so" {
  stop = Entry { ..bos_entry, outcome: :stopped }
  expect broken_by("bo", db => put_entry(edit db, stop)) == ""
  expect broken_by("bo", db => {
    put_entry(edit db, stop)
    put_stage(edit db, "bo", :past)
  }) == unearned

  retry = Entry { ..bos_entry, is_first_sight: false }
  expect broken_by("bo", before: bo_stopped(), db => put_entry(edit db, retry, id: "2")) == ""
  expect broken_by("bo", before: bo_stopped(), db => put_stage(edit db, "bo", :past)) == unearned

  // Counting an entry that isn't there doesn't do, and nor does arriving past the step.
  past = Sighting { ..seen(2), stage: :past, entry_count: 1 }
  expect broken_by("bo", db => db.sightings.put(("g", "bo", "a"), past)) == unearned
  expect broken_by("cy", db => db.sightings.put(("g", "cy", "a"), past)) == unearned
}

test "an entry doesn't hold back its author unless it stopped them, or come once they're past" {
  stage: Stage = each(:reading, :stopped, :rereading)
  expect broken_by("bo", db => {
    put_entry(edit db, bos_entry)
    put_stage(edit db, "bo", stage)
  }) == unearned

  again = Entry { ..bos_entry, tester: "ann", version: 1, is_first_sight: false }
  expect broken_by("ann", db => put_entry(edit db, again)) == unearned
}

test "a tester can't pile up entries on a step" {
  stop = Entry { ..bos_entry, outcome: :stopped, is_first_sight: false }
  var db = bo_stopped()
  for number in 2..=20 {
    expect broken_by("bo", before: db, it => put_entry(edit it, stop, id: "{number}")) == ""
    put_entry(edit db, stop, id: "{number}")
  }

  expect broken_by("bo", before: db, it => put_entry(edit it, stop, id: "21"))
    == "a tester can't pile up entries on a step"
  pass = Entry { ..stop, outcome: :worked }
  expect broken_by("bo", before: db, it => put_entry(edit it, pass, id: "21")) == ""
}

// Ann's sighting of a, once she has gone back for its rewrite.
const anns_return = Sighting { first_version: 1, version: 2, stage: :rereading, entry_count: 1 }

test "a tester only opens the current wording, and only once they've logged the last" {
  key: (Text, Text, Text) = ("g", "ann", "a")
  expect broken_by("ann", db => db.sightings.put(key, anns_return)) == ""
  wrong = each(
    Sighting { ..anns_return, version: 3 },
    Sighting { ..anns_return, version: 1 },
    Sighting { ..anns_return, stage: :past },
    Sighting { ..anns_return, entry_count: 2 },
  )
  expect broken_by("ann", db => db.sightings.put(key, wrong)) == unearned

  ahead = Sighting { first_version: 2, version: 3 }
  expect broken_by("cy", db => db.sightings.put(("g", "cy", "a"), ahead)) == unearned

  var rewritten = fixture()
  put_version(edit rewritten, "a", 3)
  expect broken_by("bo", before: rewritten, db => db.sightings.put(("g", "bo", "a"), ahead))
    == unearned
}

test "a stopped tester who opens a rewrite still has to get past it" {
  var db = bo_stopped()
  put_version(edit db, "a", 3)
  key: (Text, Text, Text) = ("g", "bo", "a")
  opened = Sighting { first_version: 2, version: 3, entry_count: 1 }
  expect broken_by("bo", before: db, it => it.sightings.put(key, opened)) == ""
  skipping = Sighting { ..opened, stage: each(:rereading, :past) }
  expect broken_by("bo", before: db, it => it.sightings.put(key, skipping)) == unearned
}

test "a removed tester opens and logs nothing" {
  rule = "a removed tester opens and logs nothing"
  var db = fixture()
  for name in ["ann", "bo"] {
    db.testers.put(("g", name), Tester { name, is_removed: true })
  }

  expect broken_by("ann", before: db, it => it.sightings.put(("g", "ann", "a"), anns_return))
    == rule
  expect broken_by("bo", before: db, it => put_entry(edit it, bos_entry)) == rule
}

test "nothing is joined, opened or logged in a closed guide" {
  rule = "nothing is joined, opened or logged in a closed guide"
  var db = fixture()
  db.guides.put("g", Guide { ..guide_by("wren"), is_closed: true })
  expect broken_by("ed", before: db, it => it.testers.put(("g", "ed"), Tester { name: "ed" }))
    == rule
  expect broken_by("cy", before: db, it => it.sightings.put(("g", "cy", "a"), seen(2))) == rule
  expect broken_by("ann", before: db, it => it.sightings.put(("g", "ann", "a"), anns_return))
    == rule
  expect broken_by("bo", before: db, it => put_entry(edit it, bos_entry)) == rule

  // Its writer can still tidy it up.
  expect broken_by("wren", before: db, it => it.testers.put(("g", "di"), Tester { name: "di" }))
    == ""
  expect broken_by("wren", before: db, it => put_version(edit it, "b", 2)) == ""
}

test "nobody opens a step while they have another open" {
  rule = "nobody opens a step while they have another open"
  var db = fixture()
  db.sightings.put(("g", "ann", "b"), seen(1))
  expect broken_by("ann", before: db, it => it.sightings.put(("g", "ann", "a"), anns_return))
    == rule
  expect broken_by("ann", it => {
    it.sightings.put(("g", "ann", "a"), anns_return)
    it.sightings.put(("g", "ann", "b"), seen(1))
  }) == rule

  // Bo has a open, and c is moved in front of it.
  db.guides.put("g", Guide { ..guide_by("wren"), order: ["c", "a", "b"] })
  expect broken_by("bo", before: db, it => it.sightings.put(("g", "bo", "c"), seen(1))) == rule

  // Once a is taken out, it's no longer in his way, and Ann can't go back for its rewrite.
  db.guides.put("g", Guide { ..guide_by("wren"), order: ["c"] })
  expect broken_by("bo", before: db, it => it.sightings.put(("g", "bo", "c"), seen(1))) == ""
  expect broken_by("ann", before: db, it => it.sightings.put(("g", "ann", "a"), anns_return))
    == "a step is only opened in its turn"
}

test "the log is only added to" {
  rule = "the log is only added to"
  user = each("bo", "wren")
  var logged = fixture()
  put_entry(edit logged, bos_entry)
  changed = Entry { ..bos_entry, outcome: :stopped }
  expect broken_by(user, before: logged, db => db.entries.put(("g", "1"), changed)) == rule
  expect broken_by(user, before: logged, db => db.entries.remove(("g", "1"))) == rule
  expect broken_by(user, before: logged, db => db.notes.remove(("g", "1"))) == rule
}

test "an entry says who read which words, and whether at first sight" {
  rule = "an entry says who read which words, and whether at first sight"
  expect broken_by("bo", db => put_entry(edit db, bos_entry)) == ""
  expect broken_by(each("ann", "wren"), db => put_entry(edit db, bos_entry)) == rule
  expect broken_by("bo", db => put_entry(edit db, Entry { ..bos_entry, step: "b" })) == rule
  expect broken_by("bo", db => put_entry(edit db, Entry { ..bos_entry, version: 1 })) == rule
  expect broken_by("bo", db => db.entries.put(("g", "1"), bos_entry)) == rule  // It isn't counted.

  var logged = fixture()
  put_entry(edit logged, bos_entry)
  expect broken_by("bo", before: logged, db => put_entry(edit db, bos_entry, id: "2")) == rule
  expect broken_by("bo", db => {
    put_entry(edit db, bos_entry)
    db.entries.put(("g", "2"), bos_entry)
  }) == rule

  var spoiled = fixture()
  spoiled.sightings.put(("g", "bo", "a"), Sighting { first_version: 1, version: 2 })
  expect broken_by("bo", before: spoiled, db => put_entry(edit db, bos_entry)) == rule

  var known = fixture()
  known.old_readers.put(("g", "a", "bo"), OldReader {})
  expect broken_by("bo", before: known, db => put_entry(edit db, bos_entry)) == rule
  second_sight = Entry { ..bos_entry, is_first_sight: false }
  expect broken_by("bo", before: known, db => put_entry(edit db, second_sight)) == ""
}

test "a note belongs to whoever wrote it" {
  note: Note = "It worked."
  expect broken_by("bo", db => db.notes.put(("g", "1"), Private("bo", note))) == ""
  expect broken_by("bo", db => db.notes.put(("g", "1"), Private("ann", note)))
    == "a note belongs to whoever wrote it"
}

test "a history can be made up only for a new sample, and never for a real person" {
  sample = Guide { ..guide_by("wren"), is_sample: true }
  made_up = Entry { ..bos_entry, tester: "sample-0" }
  expect broken_by("wren", before: State {}, db => add_guide(edit db, sample, made_up)) == ""
  expect broken_by("wren", before: State {}, db => add_guide(edit db, sample, bos_entry)) != ""
  expect broken_by("wren", before: State {}, db => add_guide(edit db, guide_by("wren"), made_up))
    != ""

  var loaded = State {}
  loaded.guides.put("g", sample)
  expect broken_by("wren", before: loaded, db => put_entry(edit db, made_up)) != ""
}

fn add_guide(edit db: State, guide: Guide, entry: Entry) {
  db.guides.put("g", guide)
  put_version(edit db, "a", 2)
  db.sightings.put(("g", entry.tester, "a"), seen(2))
  put_entry(edit db, entry)
}

test "a start accepts rows that agree, and refuses those that don't" {
  var db = bo_stopped()
  db.sightings.put(("g", "ann", "b"), seen(1))
  expect validity.test_all_rows(db)

  match each(0..9) {
    0 => db.sightings.put(("g", "cy", "a"), seen(3))
    1 => db.sightings.put(("g", "cy", "a"), Sighting { first_version: 2, version: 1 })
    2 => db.sightings.put(("g", "cy", "no such step"), seen(1))
    3 => db.sightings.put(("g", "ann", "a"), anns_return)  // She has b open too.
    4 => db.entries.put(("g", "2"), Entry { ..bos_entry, tester: "cy" })
    5 => db.entries.put(("g", "2"), Entry { ..bos_entry, tester: "ann", step: "b", version: 1 })
    6 => db.entries.put(("g", "2"), Entry { ..bos_entry, version: 1, is_first_sight: false })
    7 => db.old_readers.put(("g", "a", "bo"), OldReader {})  // His entry is a first sight.
    else => db.sightings.put(("g", "bo", "a"), Sighting { ..anns_return, stage: :stopped })
  }

  expect not validity.test_all_rows(db)
}

test "the store runs that test when it begins with no rows" {
  sample = Guide { ..guide_by("wren"), is_sample: true }
  unwritten = Entry { ..bos_entry, tester: "sample-0", version: 3 }
  expect broken_by("wren", before: State {}, db => add_guide(edit db, sample, unwritten))
    == "the entries, the sightings and the steps agree"
}
