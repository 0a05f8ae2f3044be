// What the reports read from the database. No proof covers this SQL, so scenes/season.tests checks
// it against a model.
import error
import sql
import server/db { Tx }
import ./access { Bowler }
import ./handicaps { Series, Settings }
import ./league { Week }
import ./schedule { Match }
import ./standings_table { Season }
import ./teams

// All of the games that a match's result depends on, or none if it isn't decided yet.
pub fn read_match(edit tx: Tx, fixture: Match) -> List<Series>? {
  if tx.find<Match>(decided_matches(), fixture.id) is none { return none }
  bowler_ids = tx.all<Int>("""
    select distinct game.bowler_id
    from {access.sheets()} join {access.games()} on game.sheet_id = sheet.id
    where sheet.match_id = {fixture.id} and sheet.status = 'confirmed' and game.is_current
    """)
  their_games = access.games().where("bowler_id = any({bowler_ids})")
  confirmed_series(edit tx, their_games, fixture.week)
}

// All that a night's handicaps depend on.
pub data Night { settings: Settings, bowlers: List<Bowler>, series: List<Series> }

pub fn read_night(edit tx: Tx, week: Week) -> Night {
  Night {
    settings: handicaps.settings_for(schedule.all_settings(edit tx), week)
      else fail error.conflict("that week has no handicap settings yet"),
    bowlers: teams.rosters(edit tx).flat_map(roster => roster.bowlers),
    series: confirmed_series(edit tx, access.games(), week),
  }
}

pub fn read_season(edit tx: Tx, through: Week) -> Season {
  Season {
    through,
    teams: teams.all_teams(edit tx),
    bowlers: teams.all_bowlers(edit tx),
    settings: schedule.all_settings(edit tx),
    decided: tx.all<Match>("select * from {decided_matches()} decided where week <= {through}"),
    series: confirmed_series(edit tx, access.games(), through),
  }
}

// The only place where games are read for an average or a result. For a bowler's average, `games`
// needs theirs for every team that they've been on. An absence's score is null.
fn confirmed_series(edit tx: Tx, games: sql.Rows<access.Games>, through: Week) -> List<Series> {
  tx.all<Series>("""
    select match.week, sheet.team_id, game.bowler_id,
      count(game.score) as games, coalesce(sum(game.score::int), 0) as pins,
      coalesce(bit_or(1 << game.number::int) filter (where game.score is not null), 0) as bowled,
      coalesce(bit_or(1 << game.number::int) filter (where game.score is null), 0) as missed
    from {access.matches()}
    join {access.sheets()} on sheet.match_id = match.id
    join {games} on game.sheet_id = sheet.id
    where sheet.status = 'confirmed' and game.is_current and match.week <= {through}
    group by match.week, sheet.team_id, game.bowler_id
    order by match.week, game.bowler_id
    """)
}

// A match is decided once both of its teams' sheets are confirmed.
fn decided_matches() -> sql.Rows<Match> {
  """
    select * from {access.matches()}
    where 2 = (
      select count(*) from {access.sheets()}
      where sheet.match_id = match.id and sheet.status = 'confirmed')
    """
}
