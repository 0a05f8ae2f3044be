// Results, handicaps and standings, worked out from the games that are confirmed when they're asked
// for.
import error
import format
import json { Json }
import sql
import server/db { Tx }
import server/http
import server/verbs { Verbs }
import ./access { Bowler, Member }
import ./handicaps { History, Series, Settings, average_of, earlier }
import ./league { BowlerId, TeamId, Week }
import ./results { Line, MatchResult, Pairing }
import ./schedule { Match, pairing_of }
import ./scoring { Score }
import ./sheets { Sheet }
import ./standings { Contribution, Ranked, lines_of, own_lines }
import ./standings_table { Season, Table }
import ./teams
import ./turns

pub fn add_routes(edit router: http.Router<access.Identity>) {
  // These read every earlier week, so their work grows with the league. A request that runs out of
  // CPU time gets 500, so they have more of it than they can use before they time out, with 504.
  router.with(http.Options { time_limit: 30s, cpu: 60s }, group => {
    group.query("GET /matches/:id", show_match)
    group.read("GET /handicaps", list_handicaps)
    group.read("GET /standings", show_standings)
  })
}

// The only place where games are read for an average or a result. For a bowler's average, `games`
// needs theirs for every team that they've been on. An absence's score is null.
fn confirmed_series(edit tx: Tx, games: sql.Rows<access.Games>, through: Week) -> List<Series> {
  tx.all<Series>("""
    select match.week, sheet.team_id, game.bowler_id,
      count(game.score) as games, coalesce(sum(game.score::int), 0) as pins,
      coalesce(bit_or(1 << game.number::int) filter (where game.score is not null), 0) as bowled,
      coalesce(bit_or(1 << game.number::int) filter (where game.score is null), 0) as missed
    from {access.matches()}
    join {access.sheets()} on sheet.match_id = match.id
    join {games} on game.sheet_id = sheet.id
    where sheet.status = 'confirmed' and game.is_current and match.week <= {through}
    group by match.week, sheet.team_id, game.bowler_id
    order by match.week, game.bowler_id
    """)
}

// A match is decided once both of its teams' sheets are confirmed.
fn decided_matches() -> sql.Rows<Match> {
  """
    select * from {access.matches()}
    where 2 = (
      select count(*) from {access.sheets()}
      where sheet.match_id = match.id and sheet.status = 'confirmed')
    """
}

// ## A match

data MatchView { fixture: format.Flat<Match>, sheets: List<Sheet>, result: MatchResult? }
MatchView is Json { writes_null = true }

fn show_match(_: Member, edit tx: Tx, id: Int) -> MatchView {
  fixture = error.found(tx.find<Match>(access.matches(), id))
  MatchView {
    fixture: format.Flat(fixture),
    sheets: tx.all<Sheet>("select * from {access.sheets()} where match_id = {id} order by id"),
    result: result_if_decided(edit tx, fixture),
  }
}

fn result_if_decided(edit tx: Tx, fixture: Match) -> MatchResult? {
  if tx.find<Match>(decided_matches(), fixture.id) is none { return none }
  bowler_ids = tx.all<Int>("""
    select distinct game.bowler_id
    from {access.sheets()} join {access.games()} on game.sheet_id = sheet.id
    where sheet.match_id = {fixture.id} and sheet.status = 'confirmed' and game.is_current
    """)
  their_games = access.games().where("bowler_id = any({bowler_ids})")
  history = History(confirmed_series(edit tx, their_games, fixture.week))
  results.result_of(history, pairing_of(fixture, schedule.all_settings(edit tx)))
}

// ## A night's handicaps

data Night is http.Query { week: Week }
data Handicap { bowler_id: BowlerId, team_id: TeamId, name: Text, average: Score?, handicap: Score }
Handicap is Json { writes_null = true }
data HandicapList is Json { week: Week, settings: Settings, bowlers: List<Handicap> }

fn list_handicaps(member: Member, request: http.Request, night: Night) -> HandicapList {
  turns.run_report(
    member,
    request,
    tx => read_night(edit tx, night.week),
    ((settings, bowlers, series)) => handicap_list(bowlers, History(series), settings, night.week),
  )
}

fn read_night(edit tx: Tx, week: Week) -> (Settings, List<Bowler>, List<Series>) {
  settings = handicaps.settings_for(schedule.all_settings(edit tx), week)
    else fail error.conflict("that week has no handicap settings yet")
  bowlers = teams.rosters(edit tx).flat_map(roster => roster.bowlers)
  (settings, bowlers, confirmed_series(edit tx, access.games(), week))
}

fn handicap_list(
  bowlers: [Bowler],
  history: History,
  settings: Settings,
  week: Week,
) -> HandicapList {
  claim result.week == week and result.settings == settings
  claim result.bowlers.size == bowlers.size
  claim every at, row in result.bowlers {
    row.bowler_id == bowlers[at].id
      and row.team_id == bowlers[at].team_id
      and row.name == bowlers[at].name
      and row.average == average_of(earlier(history.series, row.bowler_id, week))
      and row.handicap == settings.handicap(row.average)
  }

  rows = bowlers.map(bowler => {
    average = history.average_before(bowler.id, week)
    Handicap {
      bowler_id: bowler.id,
      team_id: bowler.team_id,
      name: bowler.name,
      average,
      handicap: settings.handicap(average),
    }
  })

  HandicapList { week, settings, bowlers: rows }
}

// ## Standings

data AsOf is http.Query { week: Week? = none }

fn show_standings(member: Member, request: http.Request, as_of: AsOf) -> Table {
  through = as_of.week else league.max_week
  turns.run_report(member, request, tx => read_season(edit tx, through), season => season.table())
}

fn read_season(edit tx: Tx, through: Week) -> Season {
  Season {
    through,
    teams: teams.all_teams(edit tx),
    bowlers: teams.all_bowlers(edit tx),
    settings: schedule.all_settings(edit tx),
    decided: tx.all<Match>("select * from {decided_matches()} decided where week <= {through}"),
    series: confirmed_series(edit tx, access.games(), through),
  }
}
