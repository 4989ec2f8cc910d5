import test_tabs { css }

import ./made_up {
  back_in, flat, game_with, missing_mirrors, mixed_answers, retimed, retimed_matches, round_a,
  round_a_without_kinds, six_times, steady_answers,
}
import ./pair { Kind }
import ./playing { Player }
import ./slow_models { lapses_by_hand }
import ./speed { Milliseconds }

fn matches_taking(times: [Milliseconds]) -> List<Answer> {
  times.map(ms => Answer { kind: :same, degrees: 60, ms, is_correct: true })
}

fn lapse_times(home: [Answer]) -> List<Int> {
  judge(home).filter(it => it.is_lapse).map(it => Int(it.answer.ms))
}

test "a lapse takes more than ten seconds, however quick the other answers are" {
  expect lapse_times(matches_taking([300, 10_000, 300])).is_empty()
  expect lapse_times(matches_taking([300, 10_001, 300])) == [10_001]
}

test "a lapse takes more than three times the median" {
  expect lapse_times(matches_taking([15_000, 1000, 5000])).is_empty()
  expect lapse_times(matches_taking([15_001, 1000, 5000])) == [15_001]
}

test "with an even count, the median is the mean of the middle two, and isn't rounded" {
  expect lapse_times(matches_taking([6001, 15_001, 3000, 4000])).is_empty()
  expect lapse_times(matches_taking([6001, 15_002, 3000, 4000])) == [15_002]
}

test "a lapse can be on either kind of pair or on none, and right or wrong" {
  kind = each<Kind?>(:same, :mirror, none)
  slow = Answer { kind, degrees: 180, ms: 30_000, is_correct: each(true, false) }
  expect lapse_times(round_a() + [slow]) == [30_000]
}

test "mirror pairs and misses neither hide a lapse nor make one" {
  (kind, is_correct) = each<(Kind, Bool)>((:mirror, true), (:mirror, false), (:same, false))
  others = List.filled(5, Answer { kind, degrees: 40, ms: each(200, 10_000), is_correct })
  expect lapse_times(matches_taking([2000, 3000, 11_000]) + others) == [11_000]
  expect lapse_times(matches_taking([5000, 6000, 11_000]) + others).is_empty()
}

test "a slow answer goes unnoticed in each of the ways that README.md gives" {
  expect lapse_times(matches_taking([15_000, 15_000, 45_000])).is_empty()
  expect lapse_times(matches_taking([200, 200, 45_000, 45_000])).is_empty()
  expect lapse_times(matches_taking([200, 45_000])).is_empty()
  expect lapse_times(matches_taking([45_000])).is_empty()
  mirrors = retimed(round_a(), 40, 45_000).filter(it => it.kind == :mirror)
  expect lapse_times(mirrors).is_empty() and judge([]).is_empty()
}

// Most times that are drawn at random are long, so some are cut down to give a short usual time.
test "any home's lapses are those that the rule gives by hand" (drawn: List<(Answer, Bool)>) {
  home = drawn.map(((it, is_quick)) => if is_quick { Answer { ..it, ms: it.ms / 8 } } else { it })
  expect judge(home).map(it => it.answer) == home
  expect judge(home).map(it => it.is_lapse) == lapses_by_hand(home)
}

fn Player.axis_end(self) -> Text? { @tab.texts(css(".graph .time")).last() }

// What each triangle's tooltip says.
fn Player.triangles(self) -> List<Text> {
  List.filled_by(
    @tab.count(css(".graph .lapse")),
    i => @tab.name_of(css(".graph :nth-child({i + 1} of .lapse)")),
  )
}

test "one answer of 30 s doesn't spoil a game, before a reload or after it" with test_tabs {
  answers = game_with(7, retimed(round_a(), 60, 30_000))
  player = Player(answers: answers)
  tab = player.tab
  for _ in 0..2 {
    expect player.speed() == "50°/s"
    expect player.reason()
      == "Each degree adds 20.0 ms, going by 23 matching pairs. You have 48 of 48 right. 1 lapse is set aside. One standard error either way gives 50 to 50°/s."
    expect tab.texts(css(".prompt p"))
      == ["48 of 48 right, turning burrows at 50 degrees a second."]
    expect player.rows()[2] == "7 rooms 8 of 8 Roughly 50°/s" and player.dots().size == 6
    expect tab.texts(css(".suggestion p"))
      == ["Try 7 rooms next. That home has 3 correct matching pairs to go by."]
    expect player.axis_end() == "4 s" and player.triangles() == ["60° in 30.0 s, lapse"]
    expect tab.attribute(css(".generation-3 .lapse"), "transform") == "translate(138 10)"
    tab.click("7 rooms")
    expect tab.texts(css(".notebook li"))[2] == "60° in 30.0 s, lapse"
    expect player.reason()
      .contains("3 matching pairs. You have 8 of 8 right. 1 lapse is set aside.")
    expect tab.count(css(".graph circle")) == 7 and player.triangles().size == 1
    tab.click("6 rooms")
    expect not player.reason().contains("lapse")
    expect player.axis_end() == "4 s" and player.triangles().is_empty()
    expect player.saved().answers == answers
    tab.reload()
  }
}

test "an answer of 10.0 s is fitted, and one of 10.1 s isn't" with test_tabs {
  // The graph puts 140° at x = 274, and 100° at x = 206.
  (ms, expected, line_end) =
    each((10_000, "Roughly 15°/s", "274"), (10_100, "Roughly 50°/s", "206"))
  player = Player(answers: retimed(round_a(), 140, ms))
  expect player.speed() == expected and player.triangles().is_empty() == (ms == 10_000)
  expect player.tab.attribute(css(each(".overall .trend", ".generation-1 .trend")), "x2")
    == line_end
}

test "an answer of three usual times is fitted, and a slower one isn't" with test_tabs {
  slow = retimed(retimed(retimed(round_a(5000), 20, 3000), 60, 4000), 100, 6000)
  var player = Player(answers: retimed(slow, 140, 15_000))
  expect player.speed() == "Roughly 11°/s" and player.triangles().is_empty()
  player = Player(answers: retimed(slow, 140, 15_100))
  expect player.triangles() == ["140° in 15.1 s, lapse"]
  expect player.dots() == ["5 rooms: Roughly 27°/s, 22 to 33°/s"]
}

test "a missed lapse counts as wrong, and two put a round near chance" with test_tabs {
  one = retimed(missing_mirrors(1, round_a()), 40, 30_000)
  var player = Player(answers: one)
  expect player.rows()[0] == "5 rooms 7 of 8 Roughly 50°/s" and player.axis_end() == "4 s"
  player.tab.click("5 rooms")
  expect player.tab.texts(css(".notebook li"))[1] == "40° in 30.0 s, mirror, wrong, lapse"
  expect player.triangles().size == 1 and player.tab.count(css(".graph .miss")) == 0

  player = Player(answers: retimed(missing_mirrors(1, one), 80, 30_000))
  expect player.rows()[0] == "5 rooms 6 of 8 Near chance"
  expect player.reason()
    == "With 6 of 8 right, you could be guessing, so there's no speed to report. 2 lapses are set aside."
}

test "a lapse can leave a home with too few matches, and that home is suggested" with test_tabs {
  player = Player(answers: game_with(8, retimed(mixed_answers([20, 60, 140]), 60, 30_000)))
  expect player.rows()[3] == "8 rooms 8 of 8 Too few matches"
  expect player.tab.texts(css(".suggestion p"))
    == ["Try 8 rooms next. That home has 2 correct matching pairs to go by."]
  expect player.speed() == "50°/s" and player.reason().contains("going by 22 matching pairs.")
  player.tab.click("8 rooms")
  expect player.reason()
    == "You have 8 of 8 right, but a speed needs three matching pairs answered correctly. 1 lapse is set aside."
}

test "a home that's slow throughout has no lapse, even in the whole game" with test_tabs {
  player = Player(answers: game_with(10, round_a().map(it => Answer { ..it, ms: 5 * it.ms })))
  expect player.rows()[5] == "10 rooms 8 of 8 Roughly 10°/s"
  expect player.reason().contains("going by 24 matching pairs.")
  expect player.triangles().is_empty() and player.axis_end() == "20 s"
}

test "a lapse is on the top edge, even where a slower home makes the axis reach past it"
    with test_tabs {
  slower = round_a().map(it => Answer { ..it, ms: 5 * it.ms })
  player = Player(answers: retimed(round_a(), 160, 11_000) + slower)
  expect player.axis_end() == "20 s" and player.triangles() == ["160° in 11.0 s, mirror, lapse"]
  expect player.tab.attribute(css(".generation-1 .lapse"), "transform") == "translate(308 10)"
}

test "a lapse stops being one when a slower round raises its home's usual time" with test_tabs {
  set_time_limit(120s)
  player = Player(answers: retimed(round_a(), 140, 11_000))
  expect player.speed() == "Roughly 50°/s" and player.triangles() == ["140° in 11.0 s, lapse"]
  slower = retimed_matches(mixed_answers([40, 80, 120, 160], 8000), degrees => 2000 + 50 * degrees)
  player.visit(5, slower)
  expect player.speed() == "15°/s" and player.dots() == ["5 rooms: 15°/s, 13 to 20°/s"]
  expect player.triangles().is_empty() and player.axis_end() == "12 s"
}

test "a game that was saved without kinds has its lapse set aside too" with test_tabs {
  player = Player()
  player.tab.store(:local, "family", round_a_without_kinds.replace("2200", "30000"))
  player.tab.reload()
  expect player.speed() == "Roughly 101°/s" and player.triangles() == ["60° in 30.0 s, lapse"]
  expect player.reason().contains("going by 7 matching pairs.")
  expect player.reason()
    .ends_with("1 lapse is set aside. One standard error either way gives 70 to 186°/s.")
}

test "a slow answer gets its usual verdict, is saved, and fills its place in its round"
    with test_tabs {
  set_time_limit(120s)
  player = Player(answers: round_a()[..7])
  player.answer(:same, ms: 30_000)
  expect player.heading() == "Yes, it's the same burrow"
  expect player.tab.has_text(css(".prompt p"), "You took 30.0 s.")
  expect player.tab.count(css(".progress .right")) == 8
  expect player.rows()[0] == "5 rooms 8 of 8 Roughly 50°/s"
  player.tab.click("Next")
  expect player.heading() == "Generation 2 has dug a new room"
  expect player.saved().answers[7].ms == 30_000
}

test "a reason with no range ends with its lapses" with test_tabs {
  (count, ending) = each((7, "needs 1 more answer."), (8, "haven't clearly taken longer."))
  expect Player(answers: retimed(flat(round_a()), 60, 30_000)[..count])
    .reason()
    .ends_with("{ending} 1 lapse is set aside.")
}

test "while the whole game is near chance, a home's reason counts its own lapses" with test_tabs {
  one = retimed(missing_mirrors(3, round_a()), 60, 30_000)
  player = Player(answers: one + retimed(one, 40, 30_000) + missing_mirrors(3, round_a()))
  expect player.reason().ends_with("no speed to report. 3 lapses are set aside.")
  for (rooms, aside) in [(5, " 1 lapse is set aside."), (6, " 2 lapses are set aside."), (7, "")] {
    player.tab.click("{rooms} rooms")
    expect player.reason()
      == "With 15 of 24 right in the whole game, there's no speed to report for any home.{aside}"
  }
}

test "a full game that's nearly all lapses keeps its score and its speed" with test_tabs {
  // Each home has 3 quick matching pairs, 2 slow ones and 27 slow mirror pairs.
  slow = Answer { kind: :same, degrees: 180, ms: 45_000, is_correct: true }
  home = steady_answers(3) + [slow, slow] + List.filled(27, Answer { ..slow, kind: :mirror })
  later = List.filled_by(6, i => back_in(i + 1, home[8..])).flat_map(it => it)
  player = Player(answers: six_times(home[..8]), later: later)
  expect player.reason()
    == "Each degree adds 20.0 ms, going by 18 matching pairs. You have 192 of 192 right. 174 lapses are set aside. One standard error either way gives 50 to 50°/s."
  expect player.rows() == List.filled_by(6, i => "{5 + i} rooms 32 of 32 Roughly 50°/s")
  expect player.axis_end() == "4 s" and player.tab.count(css(".graph .lapse")) == 174
}
