import server/saved_state
import ./records { Guide }

pub const words = Wording { title: "Unpack", instructions: "Unpack it." }

pub fn empty_guide() -> State {
  var db = State {}
  db.guides.insert("g", Guide {
    writer: "wren",
    title: "Install",
    briefing: "",
    invitation: "code",
  })

  db
}

test "a rewrite adds a version to its own step, and keeps the earlier one" {
  var db = empty_guide(), tx = saved_state.fake_tx("wren", Moment.epoch())
  (first, second) =
    (add_step(edit db, edit tx, "g", words, Set()), add_step(edit db, edit tx, "g", words, Set()))
  rewrite(edit db, "g", first, Wording { title: "Unzip", instructions: "Unzip it." })
  expect db.guides.get("g")?.order == [first, second]
  expect db.steps.get(("g", first))?.version == 2 and db.steps.get(("g", second))?.version == 1
  expect db.wordings.get(("g", first, 1)) == Private("g", words)
}

test "a guide has at most 100 steps" {
  var db = empty_guide(), tx = saved_state.fake_tx("wren", Moment.epoch())
  for _ in 0..100 { _ = add_step(edit db, edit tx, "g", words, Set()) }
  expect add_step(edit db, edit tx, "g", words, Set()) fails e
    and e.message.contains("up to 100 steps")
}
