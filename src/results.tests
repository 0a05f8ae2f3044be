import ./nights { series_of, usual }

const owls = TeamId(1)
const foxes = TeamId(2)

// Each team has one bowler, who bowls two games a night.
fn bowled(team_id: TeamId, week: Week, pins: Int) -> Series {
  series_of(week, team_id, BowlerId(Int(team_id)), [pins / 2, pins - pins / 2])
}

fn in_week(week: Week) -> Pairing {
  Pairing { week, home_id: owls, away_id: foxes, places: 3, settings: usual }
}

fn two_weeks(owls_second: Int) -> History {
  History([
    bowled(owls, 1, 200),
    bowled(foxes, 1, 380),
    bowled(owls, 2, owls_second),
    bowled(foxes, 2, 380),
  ])
}

test "newcomers bowl with no handicap" {
  first = result_of(two_weeks(220), in_week(1))
  expect (first.winner, first.home.total, first.away.total) == (:away, 200, 380)
}

test "a handicap is added to each game, and can win the match" {
  second = result_of(two_weeks(220), in_week(2))
  expect (second.winner, second.home.total, second.away.total) == (:home, 400, 398)
  expect second.home.lines == [
    Line {
      bowler_id: BowlerId(1),
      games: 2,
      pins: 220,
      average: 100,
      handicap: 90,
      absent_games: 0,
      absent_points: 0,
      total: 400,
    },
  ]
}

expect result_of(two_weeks(218), in_week(2)).winner == :tie

test "a team that bowled nothing scores nothing" {
  forfeit = result_of(History([bowled(foxes, 1, 1)]), in_week(1))
  expect (forfeit.winner, forfeit.home.total) == (:away, 0)
}

test "a team that bowled beats one that forfeits, even with a total of 0" {
  for (team_id, winner) in [(owls, Winner.home), (foxes, Winner.away)] {
    result = result_of(History([bowled(team_id, 1, 0)]), in_week(1))
    expect (result.winner, result.home.total, result.away.total) == (winner, 0, 0)
    expect (result.home.forfeit, result.away.forfeit) == (team_id != owls, team_id != foxes)
  }
}

expect result_of(History([]), in_week(1)).winner == :neither

test "an absence scores only in a game that enough of the team bowled" {
  history = History([
    series_of(1, owls, BowlerId(1), [150]),
    series_of(2, owls, BowlerId(1), [none, none]),
    series_of(2, owls, BowlerId(3), [100, 100]),
    series_of(2, owls, BowlerId(4), [100]),
  ])

  for (min_bowlers, absent_points) in [(1, 370), (2, 185), (3, 0)] {
    side =
      result_of(history, Pairing { ..in_week(2), settings: Settings { ..usual, min_bowlers } }).home
    expect (side.lines[0].absent_games, side.lines[0].absent_points) == (2, absent_points)
    expect side.total == 300 + absent_points and not side.forfeit
  }
}

test "a team with nothing but absences forfeits" {
  history = History([bowled(owls, 1, 300), series_of(2, owls, BowlerId(1), [none, none])])
  side = result_of(history, in_week(2)).home
  expect (side.forfeit, side.total, side.lines[0].absent_games) == (true, 0, 2)
}

test "an empty place scores only in a game that enough of the team bowled" {
  // Of three places, game 1 has one empty, game 2 has one, and game 3 has two.
  history = History([
    series_of(1, owls, BowlerId(1), [100, 100, 100]),
    series_of(1, owls, BowlerId(3), [100, none]),
  ])

  for (min_bowlers, vacancy_points) in [(1, 480), (2, 120), (10, 0)] {
    settings = Settings { ..usual, vacancy_score: 120, min_bowlers }
    result = result_of(history, Pairing { ..in_week(1), settings })
    expect result.home.vacancy_points == vacancy_points
    expect result.home.total == 400 + result.home.lines[1].absent_points + vacancy_points
    expect (result.away.vacancy_points, result.away.total) == (0, 0)
  }
}
