import ./nights { series_of, usual }

const ann = BowlerId(1)
const bo = BowlerId(2)

fn bowled(bowler_id: BowlerId, week: Week, scores: List<Int?>) -> Series {
  series_of(week, TeamId(1), bowler_id, scores)
}

test "an average is of a bowler's own earlier games, rounded down" {
  history = History([
    bowled(ann, 3, [300]),
    bowled(ann, 1, [100, 101, 101]),
    bowled(bo, 1, [200]),
    bowled(ann, 2, [181]),
  ])

  expect history.average_before(ann, 1) is none
  expect history.average_before(ann, 2) == 100
  expect history.average_before(ann, 3) == 120  // Each game weighs the same, and not each night.
  expect history.average_before(BowlerId(3), 3) is none
}

test "an absence is no part of an average" {
  history =
    History([bowled(ann, 1, [none, none]), bowled(ann, 2, [none, 150]), bowled(ann, 3, [none])])
  expect history.average_before(ann, 2) is none
  expect history.average_before(ann, each(3, 4)) == 150
}

test "an absence scores the average less the penalty, down to 0, and the usual handicap" {
  expect usual.absence_score(150) == 140 + 45
  expect usual.absence_score(300) == 290
  expect usual.absence_score(5) == 0 + 175
  expect Settings { ..usual, vacancy_score: 120 }.absence_score(none) == 120
}

test "a handicap is a share of the gap, rounded down and never negative" {
  expect usual.handicap(149) == 45
  expect usual.handicap(0) == 180
  expect usual.handicap(each(199, 200, 201, 300)) == 0
  expect usual.handicap(none) == 0
}

test "a week has the latest settings that have begun" {
  early = Settings { ..usual, from_week: 2 }
  late = Settings { ..usual, from_week: 5, base: 220, percent: 80 }
  expect settings_for([late, early], 1) is none
  expect settings_for([late, early], 4) == early
  expect settings_for([late, early], 5) == late
}
