import ./made_up { family_with, steady_answers }

test "a new game and a finished one have screens of their own, and any visit is a pause" {
  (count, expected) = each<(Int, Screen)>(
    (0, :opening),
    (1, :paused),
    (8, :new_room),
    (40, :new_room),
    (47, :paused),
    (48, :closing),
  )
  var badgers = family_with(steady_answers(count))
  expect of(badgers) == expected
  expect badgers.go_back(1) == (expected is :new_room | :closing)
  expect of(badgers) == if count == 0 { Screen.opening } else { Screen.paused }
}
