const unseen = Stop { stage: none }
const past = Stop { stage: :past }

test "a tester is at the first step that they aren't past" {
  expect place_among([]) == Place { position: 0, status: :finished }
  expect place_among([past, past]) == Place { position: 2, status: :finished }
  expect place_among([past, unseen, unseen]) == Place { position: 1, status: :ready }
  expect place_among([past, Stop { stage: :stopped }]) == Place { position: 1, status: :stopped }
}

test "a step that's put in behind a tester comes next, once they've logged the one that's open" {
  reading = Stop { stage: each(:reading, :rereading) }
  expect place_among([unseen, past, reading]) == Place { position: 2, status: :reading }
  expect place_among([unseen, past, Stop { stage: :stopped }])
    == Place { position: 0, status: :ready }
}

test "a hold only stops those who haven't seen the step" {
  expect place_among([Stop { stage: none, is_held: true }]).status is :held
  expect place_among([Stop { stage: :reading, is_held: true }]).status is :reading
  expect place_among([Stop { stage: :past, is_held: true }, unseen]).status is :ready
}
