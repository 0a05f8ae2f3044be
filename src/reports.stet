// Results, handicaps and standings, worked out from the games that are confirmed when they're asked
// for.
import error
import format
import json { Json }
import sql
import server/db { Tx }
import server/http
import server/verbs { Verbs }
import ./access { Bowler, Member }
import ./handicaps { History, Series, Settings }
import ./league { BowlerId, TeamId, Week }
import ./results { MatchResult, Pairing }
import ./schedule { Match }
import ./scoring { Score }
import ./sheets { Sheet }
import ./standings { Contribution, Ranked }
import ./teams { Roster }

pub fn add_routes(edit router: http.Router<Text>) {
  router.query("GET /matches/:id", show_match)
  router.query("GET /handicaps", list_handicaps)
  router.read("GET /standings", show_standings)
}

// The only place where games are read for an average or a result. A bowler never changes teams, so
// these teams' games are all that their bowlers' averages need.
fn confirmed_series(edit tx: Tx, team_ids: [TeamId], through: Week) -> List<Series> {
  ids = team_ids.map(id => Int(id))
  tx.all<Series>("""
    select match.week, sheet.team_id, game.bowler_id,
      count(*) as games, sum(game.score)::bigint as pins
    from {access.matches()}
    join {access.sheets()} on sheet.match_id = match.id
    join {access.games()} on game.sheet_id = sheet.id
    where sheet.status = 'confirmed' and game.is_current
      and sheet.team_id = any({ids}) and match.week <= {through}
    group by match.week, sheet.team_id, game.bowler_id
    order by match.week, game.bowler_id
    """)
}

// A match is decided once both of its teams' sheets are confirmed.
fn decided_matches() -> sql.Rows<Match> {
  """
    select * from {access.matches()}
    where 2 = (
      select count(*) from {access.sheets()}
      where sheet.match_id = match.id and sheet.status = 'confirmed')
    """
}

fn pairing_of(fixture: Match, all_settings: [Settings]) -> Pairing {
  Match { week, home_id, away_id, .. } = fixture
  settings = handicaps.settings_for(all_settings, week)
    else panic("the database refuses a match in a week that has no settings")
  Pairing { week, home_id, away_id, settings }
}

// ## A match

data MatchView { fixture: format.Flat<Match>, sheets: List<Sheet>, result: MatchResult? }
MatchView is Json { writes_null = true }

fn show_match(_: Member, edit tx: Tx, id: Int) -> MatchView {
  fixture = error.found(tx.find<Match>(access.matches(), id))
  MatchView {
    fixture: format.Flat(fixture),
    sheets: tx.all<Sheet>("select * from {access.sheets()} where match_id = {id} order by id"),
    result: result_if_decided(edit tx, fixture),
  }
}

fn result_if_decided(edit tx: Tx, fixture: Match) -> MatchResult? {
  if tx.find<Match>(decided_matches(), fixture.id) is none { return none }
  history = History(confirmed_series(edit tx, [fixture.home_id, fixture.away_id], fixture.week))
  results.result_of(history, pairing_of(fixture, schedule.all_settings(edit tx)))
}

// ## A night's handicaps

data Night is http.Query { week: Week }
data Handicap { bowler_id: BowlerId, team_id: TeamId, name: Text, average: Score?, handicap: Score }
Handicap is Json { writes_null = true }
data HandicapList is Json { week: Week, settings: Settings, bowlers: List<Handicap> }

fn list_handicaps(_: Member, edit tx: Tx, night: Night) -> HandicapList {
  settings = handicaps.settings_for(schedule.all_settings(edit tx), night.week)
    else fail error.conflict("that week has no handicap settings yet")
  rosters = teams.rosters(edit tx)
  history = History(confirmed_series(edit tx, rosters.map(roster => roster.team.id), night.week))

  bowlers = rosters.flat_map(roster => roster.bowlers).map(bowler => {
    average = history.average_before(bowler.id, night.week)
    Handicap {
      bowler_id: bowler.id,
      team_id: bowler.team_id,
      name: bowler.name,
      average,
      handicap: settings.handicap(average),
    }
  })

  HandicapList { week: night.week, settings, bowlers }
}

// ## Standings

data AsOf is http.Query { week: Week? = none }

// `total` is `pins` and `handicap_points` together. `average` includes the week that was asked for.
data BowlerRow {
  bowler_id: BowlerId,
  name: Text,
  games: Int,
  pins: Int,
  handicap_points: Int,
  total: Int,
  average: Score?,
}

BowlerRow is Json { writes_null = true }

data TeamRow {
  rank: Int,
  team_id: TeamId,
  name: Text,
  points: Int,
  wins: Int,
  ties: Int,
  losses: Int,
  total: Int,
  bowlers: List<BowlerRow>,
}

data Table is Json { teams: List<TeamRow> }

// All that the standings depend on, as it was at one moment.
data Season {
  through: Week,
  rosters: List<Roster>,
  settings: List<Settings>,
  decided: List<Match>,
  series: List<Series>,
}

fn show_standings(_: Member, request: http.Request, as_of: AsOf) -> Table {
  season = db.snapshot(tx => read_season(edit tx, as_of.week else league.max_week))
  request.compute(() => season.table())
}

fn read_season(edit tx: Tx, through: Week) -> Season {
  rosters = teams.rosters(edit tx)
  Season {
    through,
    settings: schedule.all_settings(edit tx),
    decided: tx.all<Match>("select * from {decided_matches()} decided where week <= {through}"),
    series: confirmed_series(edit tx, rosters.map(roster => roster.team.id), through),
    rosters,
  }
}

fn Season.table(self) -> Table {
  history = History(@series)
  decided = @decided.map(fixture => results.result_of(history, pairing_of(fixture, @settings)))
  ranked = standings.rank(@rosters.map(roster => roster.team.id), decided)
  Table { teams: ranked.map(row => @team_row(history, row)) }
}

fn Season.team_row(self, history: History, row: Ranked) -> TeamRow {
  standing = row.standing
  roster = @rosters.first_where(each => each.team.id == standing.team_id)
    else panic("only the season's own teams are ranked")
  TeamRow {
    rank: row.rank,
    team_id: standing.team_id,
    name: roster.team.name,
    points: standing.points,
    wins: standing.wins,
    ties: standing.ties,
    losses: standing.losses,
    total: standing.total,
    bowlers: roster.bowlers.map(bowler => {
      bowler_row(bowler, standing.contributions, history.average_before(bowler.id, @through + 1))
    }),
  }
}

fn bowler_row(bowler: Bowler, contributions: [Contribution], average: Score?) -> BowlerRow {
  own = contributions.first_where(each => each.bowler_id == bowler.id)
    else Contribution { bowler_id: bowler.id, games: 0, pins: 0, total: 0 }
  Contribution { bowler_id, games, pins, total } = own
  BowlerRow {
    bowler_id,
    name: bowler.name,
    games,
    pins,
    handicap_points: total - pins,
    total,
    average,
  }
}
