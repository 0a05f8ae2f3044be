import ./handicaps { History, Series, Settings }
import ./league { Week }
import ./nights { series_of, usual }
import ./results { Pairing }

// Each side is a team's id and its bowlers' scores. With 0 percent, nobody has a handicap.
fn played(week: Week, home: (Int, List<Int>), away: (Int, List<Int>)) -> MatchResult {
  var series = List<Series>()
  for (team, scores) in [home, away] {
    for at, pins in scores {
      bowler_id = BowlerId(team * 10 + at)
      series.push(series_of(week, TeamId(team), bowler_id, [pins]))
    }
  }

  settings = Settings { ..usual, percent: 0 }
  pairing = Pairing { week, home_id: TeamId(home.0), away_id: TeamId(away.0), places: 2, settings }
  results.result_of(History(series), pairing)
}

// Each row is a rank, a team and its points.
fn table_of(decided: [MatchResult]) -> List<(Int, Int, Int)> {
  rows = rank([1, 2, 3, 4].map(id => TeamId(id)), decided)
  rows.map(row => (row.rank, Int(row.standing.team_id), row.standing.points))
}

expect table_of([]) == [(1, 1, 0), (1, 2, 0), (1, 3, 0), (1, 4, 0)]

test "points come before pins, and level teams share a rank" {
  decided = [played(1, (1, [90]), (2, [100])), played(1, (3, [200]), (4, [200]))]
  expect table_of(decided) == [(1, 2, 2), (2, 3, 1), (2, 4, 1), (4, 1, 0)]
}

test "pins part teams that are level on points" {
  decided = [played(1, (1, [100]), (2, [80])), played(1, (3, [90]), (4, [101]))]
  expect table_of(decided) == [(1, 4, 2), (2, 1, 2), (3, 3, 0), (4, 2, 0)]
}

test "two teams that both forfeit each take a loss" {
  standing = standing_of([played(1, (1, []), (2, []))], TeamId(each(1, 2)))
  expect (standing.wins, standing.ties, standing.losses, standing.points) == (0, 0, 1, 0)
}

test "a bowler's contribution covers home and away" {
  decided = [played(1, (1, [100, 50]), (2, [80])), played(2, (3, [200]), (1, [120]))]
  standing = standing_of(decided, TeamId(1))
  expect (standing.wins, standing.ties, standing.losses, standing.total) == (1, 0, 1, 270)
  expect standing.contributions == [
    Contribution { bowler_id: BowlerId(10), games: 2, pins: 220, total: 220 },
    Contribution { bowler_id: BowlerId(11), games: 1, pins: 50, total: 50 },
  ]
}
