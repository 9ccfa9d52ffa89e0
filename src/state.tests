// These tests break each rule in `State.rules` on purpose. The mutations never do, so nothing else
// would notice if a rule were weakened or removed.

// Wren's guide has the steps a, b and c. She has rewritten a.
fn fixture() -> State {
  var db = State {}
  db.guides.insert("g", guide_by("wren"))
  for step in ["a", "b", "c"] { put_version(edit db, step, 1) }
  put_version(edit db, "a", 2)
  db
}

fn guide_by(writer: Str) -> Guide {
  Guide { writer, title: "Install", briefing: "", order: ["a", "b", "c"] }
}

fn put_version(edit db: State, step: Str, version: Int, title: records.Title = "Unpack") {
  db.steps.put(("g", step), Step { version })
  db.wordings.put(("g", step, version), Private("g", Wording { title, instructions: "Do it." }))
}

// Returns the name of the rule that stops `user` from making this edit, or "" if none does.
fn broken_by(user: Str, role: Int = 0, make_edit: fn(edit State)) -> Text {
  before = fixture()
  var after = copy before, tx = saved_state.fake_tx(user, Moment.epoch(), role)
  make_edit(edit after)
  saved_state.run_rules(before, after, edit tx)
  if tx.broken_rule is some(rule) { "{rule.text()}" } else { "" }
}

test "only staff can set someone else's name" {
  expect broken_by("ann", db => db.names.put("ann", "Ann")) == ""
  expect broken_by("bo", db => db.names.put("ann", "Ann")).contains("only staff")
  expect broken_by("bo", Role.staff.rank(), db => db.names.put("ann", "Ann")) == ""
}

test "only its writer changes a guide" {
  rule = "only its writer changes a guide"
  expect broken_by("bo", db => db.guides.put("new", guide_by("bo"))) == ""
  expect broken_by("bo", db => db.guides.put("new", guide_by("wren"))) == rule
  expect broken_by(each("wren", "bo"), db => db.guides.put("g", guide_by("bo"))) == rule
  expect broken_by(each("wren", "bo"), db => db.guides.remove("g")) == rule
  expect broken_by("wren", db => put_version(edit db, "b", 2)) == ""
  expect broken_by("bo", db => put_version(edit db, "b", 2)) == rule
}

test "a wording is never changed or removed" {
  rule = "a wording is never changed or removed"
  expect broken_by("wren", db => put_version(edit db, "b", 1, title: "Unzip")) == rule
  expect broken_by("wren", db => db.wordings.remove(("g", "a", 1))) == rule
}

test "a step's version only goes up" {
  rule = "a step's version only goes up"
  expect broken_by("wren", db => put_version(edit db, "a", 1)) == rule
  expect broken_by("wren", db => db.steps.remove(("g", "a"))) == rule
  expect broken_by("wren", db => db.steps.put(("g", "b"), Step { version: 2 })) == rule
}
