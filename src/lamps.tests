import ./records { Outcome }

pub fn entry(
  outcome: Outcome,
  version: Int = 2,
  is_first_sight: Bool = true,
  tester: Str = "ann",
) -> Entry {
  Entry { tester, step: "a", version, outcome, is_first_sight, at: Moment.epoch() }
}

test "only a fresh, unaided pass of the current wording is green" {
  expect lamp(2, [entry(:worked)]) is :green
  expect lamp(2, [entry(:worked, is_first_sight: false)]) is :blue
  expect lamp(2, [entry(each(:guessed, :helped))]) is :amber
  expect lamp(2, [entry(:stopped)]) is :red
}

test "entries on earlier wordings leave a lamp dark" {
  expect lamp(2, []) is :dark
  expect lamp(2, [entry(each(:worked, :guessed, :helped, :stopped), version: 1)]) is :dark
}

test "a fresh pass outranks trouble, which outranks a spoiled pass" {
  expect lamp(2, [entry(:stopped), entry(:worked, tester: "bo"), entry(:helped, tester: "cy")])
    is :green
  expect lamp(2, [
    entry(:guessed, tester: "bo"),
    entry(:stopped),
    entry(:worked, is_first_sight: false),
  ]) is :red
  expect lamp(2, [entry(:worked, is_first_sight: false), entry(:guessed, tester: "bo")]) is :amber
}

test "a tester is unspoiled until they log the step, or it's rewritten after they've opened it" {
  opened = Sighting { first_version: 2, version: 2 }
  expect is_unspoiled(none, 2) and is_unspoiled(opened, 2)
  expect not is_unspoiled(opened, 3)
  expect not is_unspoiled(Sighting { ..opened, stage: :stopped, entry_count: 1 }, 2)
}
