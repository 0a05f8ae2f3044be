// Builds nights for the tests that need no database.
import ./handicaps { Series, Settings }
import ./league { BowlerId, GameSet, TeamId, Week }

pub const usual = Settings {
  from_week: 1,
  base: 200,
  percent: 90,
  absent_penalty: 10,
  vacancy_score: 0,
  min_bowlers: 1,
}

// The scores are those of games 1, 2 and so on. A none is an absence.
pub fn series_of(week: Week, team_id: TeamId, bowler_id: BowlerId, scores: [Int?]) -> Series {
  var games = 0, pins = 0, bowled = 0, missed = 0
  for at, score in scores {
    if score is some(known) {
      games += 1
      pins += known
      bowled |= 2 << at
    } else {
      missed |= 2 << at
    }
  }

  Series { week, team_id, bowler_id, games, pins, bowled: GameSet(bowled), missed: GameSet(missed) }
}
