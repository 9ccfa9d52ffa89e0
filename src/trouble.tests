import ./lamps { entry }

test "each tester counts once, at their worst, and only for the current wording" {
  found = trouble(2, [
    entry(:stopped),
    entry(:stopped),
    entry(:helped),
    entry(:stopped, version: 1, tester: "bo"),
    entry(:guessed, tester: "bo"),
    entry(:helped, tester: "cy"),
    entry(:guessed, tester: "di"),
    entry(:worked, tester: "ed"),
  ])

  expect found == Trouble { stopped: 1, helped: 1, guessed: 2 }
  expect found.score() == 10
}

expect trouble(1, []).score() == 0
