// A night's handicaps as they're shown, with a row for each bowler.
import json { Json }
import ./access { Bowler }
import ./handicaps { History, Settings, average_of, earlier }
import ./league { BowlerId, TeamId, Week }
import ./scoring { Score }

data Handicap { bowler_id: BowlerId, team_id: TeamId, name: Text, average: Score?, handicap: Score }
Handicap is Json { writes_null = true }
pub data HandicapList is Json { week: Week, settings: Settings, bowlers: List<Handicap> }

pub fn handicap_list(
  bowlers: [Bowler],
  history: History,
  settings: Settings,
  week: Week,
) -> HandicapList {
  claim result.week == week and result.settings == settings
  claim result.bowlers.size == bowlers.size
  claim every at, row in result.bowlers {
    row.bowler_id == bowlers[at].id
      and row.team_id == bowlers[at].team_id
      and row.name == bowlers[at].name
      and row.average == average_of(earlier(history.series, row.bowler_id, week))
      and row.handicap == settings.handicap(row.average)
  }

  rows = bowlers.map(bowler => {
    average = history.average_before(bowler.id, week)
    Handicap {
      bowler_id: bowler.id,
      team_id: bowler.team_id,
      name: bowler.name,
      average,
      handicap: settings.handicap(average),
    }
  })

  HandicapList { week, settings, bowlers: rows }
}
