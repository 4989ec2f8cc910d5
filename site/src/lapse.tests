import ./answer { Milliseconds }
import ./made_up { retimed, round_a }
import ./pair { Kind }
import ./slow_models { lapses_by_hand }

fn matches_taking(times: [Milliseconds]) -> List<Answer> {
  times.map(ms => Answer { kind: :same, degrees: 60, ms, is_correct: true })
}

fn lapse_times(home: [Answer]) -> List<Int> {
  judge(home).filter(it => it.is_lapse).map(it => Int(it.answer.ms))
}

test "a lapse takes more than ten seconds, however quick the other answers are" {
  expect lapse_times(matches_taking([300, 10_000, 300])).is_empty()
  expect lapse_times(matches_taking([300, 10_001, 300])) == [10_001]
}

test "a lapse takes more than three times the median" {
  expect lapse_times(matches_taking([15_000, 1000, 5000])).is_empty()
  expect lapse_times(matches_taking([15_001, 1000, 5000])) == [15_001]
}

test "with an even count, the median is the mean of the middle two, and isn't rounded" {
  expect lapse_times(matches_taking([6001, 15_001, 3000, 4000])).is_empty()
  expect lapse_times(matches_taking([6001, 15_002, 3000, 4000])) == [15_002]
}

test "a lapse can be on either kind of pair or on none, and right or wrong" {
  kind = each<Kind?>(:same, :mirror, none)
  slow = Answer { kind, degrees: 180, ms: 30_000, is_correct: each(true, false) }
  expect lapse_times(round_a() + [slow]) == [30_000]
}

test "mirror pairs and misses neither hide a lapse nor make one" {
  (kind, is_correct) = each<(Kind, Bool)>((:mirror, true), (:mirror, false), (:same, false))
  others = List.filled(5, Answer { kind, degrees: 40, ms: each(200, 10_000), is_correct })
  expect lapse_times(matches_taking([2000, 3000, 11_000]) + others) == [11_000]
  expect lapse_times(matches_taking([5000, 6000, 11_000]) + others).is_empty()
}

test "a slow answer goes unnoticed in each of the ways that README.md gives" {
  expect lapse_times(matches_taking([15_000, 15_000, 45_000])).is_empty()
  expect lapse_times(matches_taking([200, 200, 45_000, 45_000])).is_empty()
  expect lapse_times(matches_taking([200, 45_000])).is_empty()
  expect lapse_times(matches_taking([45_000])).is_empty()
  mirrors = retimed(round_a(), 40, 45_000).filter(it => it.kind == :mirror)
  expect lapse_times(mirrors).is_empty() and judge([]).is_empty()
}

// Most times that are drawn at random are long, so some are cut down to give a short usual time.
test "any home's lapses are those that the rule gives by hand" (drawn: List<(Answer, Bool)>) {
  home = drawn.map(((it, is_quick)) => if is_quick { Answer { ..it, ms: it.ms / 8 } } else { it })
  expect judge(home).map(it => it.answer) == home
  expect judge(home).map(it => it.is_lapse) == lapses_by_hand(home)
}
