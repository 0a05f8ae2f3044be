const ann = BowlerId(1)
const bo = BowlerId(2)

const usual = Settings {
  from_week: 1,
  base: 200,
  percent: 90,
  absent_penalty: 10,
  vacancy_score: 0,
  min_bowlers: 1,
}

fn bowled(bowler_id: BowlerId, week: Week, scores: List<Score>) -> Series {
  Series { week, team_id: TeamId(1), bowler_id, games: scores.size, pins: scores.sum() }
}

test "an average is of a bowler's own earlier games, rounded down" {
  history = History([
    bowled(ann, 3, [300]),
    bowled(ann, 1, [100, 101, 101]),
    bowled(bo, 1, [200]),
    bowled(ann, 2, [181]),
  ])

  expect history.average_before(ann, 1) is none
  expect history.average_before(ann, 2) == 100
  expect history.average_before(ann, 3) == 120  // Each game weighs the same, and not each night.
  expect history.average_before(BowlerId(3), 3) is none
}

test "a handicap is a share of the gap, rounded down and never negative" {
  expect usual.handicap(149) == 45
  expect usual.handicap(0) == 180
  expect usual.handicap(each(199, 200, 201, 300)) == 0
  expect usual.handicap(none) == 0
}

test "a week has the latest settings that have begun" {
  early = Settings { ..usual, from_week: 2 }
  late = Settings { ..usual, from_week: 5, base: 220, percent: 80 }
  expect settings_for([late, early], 1) is none
  expect settings_for([late, early], 4) == early
  expect settings_for([late, early], 5) == late
}
