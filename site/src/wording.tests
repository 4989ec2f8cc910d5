import ./made_up { flat, reading_of, steady_answers }

test "flat times get no speed, and scattered ones get a rough one" {
  expect headline(reading_of(flat(steady_answers(8)))) == "No clear slope"
  var scattered = steady_answers(8)
  scattered[3].ms += 3000
  scattered[4].ms += 3000
  expect headline(reading_of(scattered)) == "Roughly 50°/s"
}
