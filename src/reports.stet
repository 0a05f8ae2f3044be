// Results, handicaps and standings, worked out from the games that are confirmed when they're asked
// for.
import error
import format
import json { Json }
import sql
import server/db { Tx }
import server/http
import server/verbs { Verbs }
import ./access { Bowler, Member }
import ./handicaps { History, Series, Settings, average_of, earlier }
import ./league { BowlerId, TeamId, Week }
import ./results { Line, MatchResult, Pairing }
import ./schedule { Match }
import ./scoring { Score }
import ./sheets { Sheet }
import ./standings { Contribution, Ranked, lines_of, own_lines }
import ./teams { Team }
import ./turns

pub fn add_routes(edit router: http.Router<access.Identity>) {
  // These read every earlier week, so their work grows with the league. A request that runs out of
  // CPU time gets 500, so they have more of it than they can use before they time out, with 504.
  router.with(http.Options { time_limit: 30s, cpu: 60s }, group => {
    group.query("GET /matches/:id", show_match)
    group.read("GET /handicaps", list_handicaps)
    group.read("GET /standings", show_standings)
  })
}

// The only place where games are read for an average or a result. For a bowler's average, `games`
// needs theirs for every team that they've been on. An absence's score is null.
fn confirmed_series(edit tx: Tx, games: sql.Rows<access.Games>, through: Week) -> List<Series> {
  tx.all<Series>("""
    select match.week, sheet.team_id, game.bowler_id,
      count(game.score) as games, coalesce(sum(game.score::int), 0) as pins,
      coalesce(bit_or(1 << game.number::int) filter (where game.score is not null), 0) as bowled,
      coalesce(bit_or(1 << game.number::int) filter (where game.score is null), 0) as missed
    from {access.matches()}
    join {access.sheets()} on sheet.match_id = match.id
    join {games} on game.sheet_id = sheet.id
    where sheet.status = 'confirmed' and game.is_current and match.week <= {through}
    group by match.week, sheet.team_id, game.bowler_id
    order by match.week, game.bowler_id
    """)
}

// A match is decided once both of its teams' sheets are confirmed.
fn decided_matches() -> sql.Rows<Match> {
  """
    select * from {access.matches()}
    where 2 = (
      select count(*) from {access.sheets()}
      where sheet.match_id = match.id and sheet.status = 'confirmed')
    """
}

fn pairing_of(fixture: Match, all_settings: [Settings]) -> Pairing {
  claim result.week == fixture.week and result.places == fixture.bowlers_per_team
  claim result.home_id == fixture.home_id and result.away_id == fixture.away_id
  claim handicaps.settings_for(all_settings, fixture.week) == result.settings

  Match { week, home_id, away_id, .. } = fixture
  settings = handicaps.settings_for(all_settings, week)
    else panic("the database refuses a match in a week that has no settings")
  Pairing { week, home_id, away_id, places: fixture.bowlers_per_team, settings }
}

// ## A match

data MatchView { fixture: format.Flat<Match>, sheets: List<Sheet>, result: MatchResult? }
MatchView is Json { writes_null = true }

fn show_match(_: Member, edit tx: Tx, id: Int) -> MatchView {
  fixture = error.found(tx.find<Match>(access.matches(), id))
  MatchView {
    fixture: format.Flat(fixture),
    sheets: tx.all<Sheet>("select * from {access.sheets()} where match_id = {id} order by id"),
    result: result_if_decided(edit tx, fixture),
  }
}

fn result_if_decided(edit tx: Tx, fixture: Match) -> MatchResult? {
  if tx.find<Match>(decided_matches(), fixture.id) is none { return none }
  bowler_ids = tx.all<Int>("""
    select distinct game.bowler_id
    from {access.sheets()} join {access.games()} on game.sheet_id = sheet.id
    where sheet.match_id = {fixture.id} and sheet.status = 'confirmed' and game.is_current
    """)
  their_games = access.games().where("bowler_id = any({bowler_ids})")
  history = History(confirmed_series(edit tx, their_games, fixture.week))
  results.result_of(history, pairing_of(fixture, schedule.all_settings(edit tx)))
}

// ## A night's handicaps

data Night is http.Query { week: Week }
data Handicap { bowler_id: BowlerId, team_id: TeamId, name: Text, average: Score?, handicap: Score }
Handicap is Json { writes_null = true }
data HandicapList is Json { week: Week, settings: Settings, bowlers: List<Handicap> }

fn list_handicaps(member: Member, request: http.Request, night: Night) -> HandicapList {
  turns.run_report(
    member,
    request,
    tx => read_night(edit tx, night.week),
    ((settings, bowlers, series)) => handicap_list(bowlers, History(series), settings, night.week),
  )
}

fn read_night(edit tx: Tx, week: Week) -> (Settings, List<Bowler>, List<Series>) {
  settings = handicaps.settings_for(schedule.all_settings(edit tx), week)
    else fail error.conflict("that week has no handicap settings yet")
  bowlers = teams.rosters(edit tx).flat_map(roster => roster.bowlers)
  (settings, bowlers, confirmed_series(edit tx, access.games(), week))
}

fn handicap_list(
  bowlers: [Bowler],
  history: History,
  settings: Settings,
  week: Week,
) -> HandicapList {
  claim result.week == week and result.settings == settings
  claim result.bowlers.size == bowlers.size
  claim every at, row in result.bowlers {
    row.bowler_id == bowlers[at].id
      and row.team_id == bowlers[at].team_id
      and row.name == bowlers[at].name
      and row.average == average_of(earlier(history.series, row.bowler_id, week))
      and row.handicap == settings.handicap(row.average)
  }

  rows = bowlers.map(bowler => {
    average = history.average_before(bowler.id, week)
    Handicap {
      bowler_id: bowler.id,
      team_id: bowler.team_id,
      name: bowler.name,
      average,
      handicap: settings.handicap(average),
    }
  })

  HandicapList { week, settings, bowlers: rows }
}

// ## Standings

data AsOf is http.Query { week: Week? = none }

// What a bowler scored for one team. `total` is `pins`, `handicap_points` and `absent_points`
// together. `average` is of their games for every team, and includes the week that was asked for.
data BowlerRow {
  bowler_id: BowlerId,
  name: Text,
  games: Int,
  pins: Int,
  handicap_points: Int,
  absent_games: Int,
  absent_points: Int,
  total: Int,
  average: Score?,
}

BowlerRow is Json { writes_null = true }

data TeamRow {
  rank: Int,
  team_id: TeamId,
  name: Text,
  points: Int,
  wins: Int,
  ties: Int,
  losses: Int,
  total: Int,
  vacancy_points: Int,
  bowlers: List<BowlerRow>,
}

data Table is Json { teams: List<TeamRow> }

// All that the standings depend on, as it was at one moment.
data Season {
  through: Week,
  teams: List<Team>,
  bowlers: List<Bowler>,
  settings: List<Settings>,
  decided: List<Match>,
  series: List<Series>,
}

fn show_standings(member: Member, request: http.Request, as_of: AsOf) -> Table {
  through = as_of.week else league.max_week
  turns.run_report(member, request, tx => read_season(edit tx, through), season => season.table())
}

fn read_season(edit tx: Tx, through: Week) -> Season {
  Season {
    through,
    teams: teams.all_teams(edit tx),
    bowlers: teams.all_bowlers(edit tx),
    settings: schedule.all_settings(edit tx),
    decided: tx.all<Match>("select * from {decided_matches()} decided where week <= {through}"),
    series: confirmed_series(edit tx, access.games(), through),
  }
}

fn Season.table(self) -> Table {
  // Each team has one row, which agrees with the matches' results.
  claim is_permutation(result.teams.map(row => row.team_id), @teams.map(team => team.id))
  claim every row in result.teams { row.is_right(self, @results(History(@series))) }

  // The bowlers' totals and the empty places add up to the team's total, whichever teams its
  // bowlers are on now.
  claim every row in result.teams {
    if are_in_league(@bowlers, lines_of(@results(History(@series)), row.team_id)) {
      row.total == row.bowlers.sum(bowler => bowler.total) + row.vacancy_points
    }
  } by {
    bowlers_add_up(row, self, @results(History(@series)))
  }

  claim every row in result.teams {
    row.rank == 1 + result.teams.count(other => other.outranks(row))
  }

  claim every i, row in result.teams {
    every j, other in result.teams {
      if row.outranks(other) { row.rank < other.rank and i < j }
    }
  }

  history = History(@series)
  decided = @results(history)
  ranked = standings.rank(@teams.map(team => team.id), decided)
  Table { teams: ranked.map(row => @team_row(history, row)) }
}

fn Season.results(self, history: History) -> List<MatchResult> {
  claim result.size == @decided.size
  claim every at, fixture in @decided {
    result[at] == results.result_of(history, pairing_of(fixture, @settings))
  }

  @decided.map(fixture => results.result_of(history, pairing_of(fixture, @settings)))
}

fn Season.team_row(self, history: History, row: Ranked) -> TeamRow {
  claim result.rank == row.rank and result.team_id == row.standing.team_id
  claim result.points == row.standing.points and result.total == row.standing.total
  claim every decided: [MatchResult] {
    if row.standing.is_right(decided) and identical(history.series, @series) {
      result.is_right(self, decided)
    }
  }

  standing = row.standing
  team = @teams.first_where(each => each.id == standing.team_id)
    else panic("only the season's own teams are ranked")
  listed = listed_under(team.id, @bowlers, standing.contributions)
  shown = TeamRow {
    rank: row.rank,
    team_id: standing.team_id,
    name: team.name,
    points: standing.points,
    wins: standing.wins,
    ties: standing.ties,
    losses: standing.losses,
    total: standing.total,
    vacancy_points: standing.vacancy_points,
    bowlers: listed.map(bowler => {
      bowler_row(bowler, standing.contributions, history.average_before(bowler.id, @through + 1))
    }),
  }

  prove every at, bowler in listed {
    every lines: [Line] {
      if standings.accounts_for(standing.contributions, lines) {
        shown.bowlers[at].adds_up(bowler, lines)
      }
    }
  }

  prove every decided: [MatchResult] {
    if standings.accounts_for(standing.contributions, lines_of(decided, standing.team_id))
        and identical(history.series, @series) {
      shown.lists(self, lines_of(decided, standing.team_id))
    }
  } by {
    spec lines = lines_of(decided, standing.team_id)
    prove identical(listed, owed_a_row(@bowlers, standing.team_id, lines))
    prove every at, one in shown.bowlers { one.adds_up(listed[at], lines) }
  }

  shown
}

// A team's present bowlers, and any others who have a game or an absence in its decided matches.
fn listed_under(team_id: TeamId, bowlers: [Bowler], contributions: [Contribution]) -> List<Bowler> {
  claim every lines: [Line] {
    if standings.accounts_for(contributions, lines) {
      identical(result, owed_a_row(bowlers, team_id, lines))
    }
  }

  bowlers.filter(bowler => {
    bowler.team_id == team_id or contributions.any(one => one.bowler_id == bowler.id)
  })
}

fn bowler_row(bowler: Bowler, contributions: [Contribution], average: Score?) -> BowlerRow {
  claim result.average == average
  claim every lines: [Line] {
    if standings.accounts_for(contributions, lines) { result.adds_up(bowler, lines) }
  }

  own = contributions.first_where(each => each.bowler_id == bowler.id)
    else Contribution { bowler_id: bowler.id }
  Contribution { bowler_id, games, pins, absent_games, absent_points, total } = own
  BowlerRow {
    bowler_id,
    name: bowler.name,
    games,
    pins,
    handicap_points: total - pins - absent_points,
    absent_games,
    absent_points,
    total,
    average,
  }
}

// Whoever is on each team now, every match has the same result, and every team the same record.
pub proof fn moves_are_ignored(before: Season, after: Season, was: Table, now: Table) {
  require identical(after, Season { ..before, bowlers: after.bowlers })
  require identical(was, before.table()) and identical(now, after.table())
  claim after.results(History(after.series)) == before.results(History(before.series))
  claim every a in was.teams {
    every b in now.teams {
      if a.team_id == b.team_id { a.points == b.points and a.total == b.total }
    }
  }
}

// ## What the standings should say

spec fn TeamRow.is_right(self, season: Season, decided: [MatchResult]) -> Bool {
  opaque
  @wins == standings.wins_of(decided, @team_id)
    and @ties == standings.ties_of(decided, @team_id)
    and @losses == standings.losses_of(decided, @team_id)
    and @points == 2 * @wins + @ties
    and @total == standings.total_of(decided, @team_id)
    and @vacancy_points == standings.vacancy_points_of(decided, @team_id)
    and season.teams.any(team => team.id == @team_id and team.name == @name)
    and @lists(season, lines_of(decided, @team_id))
}

spec fn owed_a_row(bowlers: [Bowler], team_id: TeamId, lines: [Line]) -> [Bowler] {
  bowlers.filter(
    bowler => bowler.team_id == team_id or lines.any(line => line.bowler_id == bowler.id)
  )
}

// Each bowler who's owed a row has one, whose average includes the week that was asked for.
spec fn TeamRow.lists(self, season: Season, lines: [Line]) -> Bool {
  opaque
  owed = owed_a_row(season.bowlers, @team_id, lines)
  @bowlers.size == owed.size and every at, row in @bowlers {
    row.adds_up(owed[at], lines)
      and row.average == average_of(earlier(season.series, row.bowler_id, season.through + 1))
  }
}

spec fn BowlerRow.adds_up(self, bowler: Bowler, lines: [Line]) -> Bool {
  opaque
  @bowler_id == bowler.id
    and @name == bowler.name
    and @games == own_lines(lines, bowler.id).sum(line => line.games)
    and @pins == own_lines(lines, bowler.id).sum(line => line.pins)
    and @absent_games == own_lines(lines, bowler.id).sum(line => line.absent_games)
    and @absent_points == own_lines(lines, bowler.id).sum(line => line.absent_points)
    and @total == own_lines(lines, bowler.id).sum(line => line.total)
    and @pins + @handicap_points + @absent_points == @total
}

spec fn TeamRow.outranks(self, other: TeamRow) -> Bool {
  @points > other.points or (@points == other.points and @total > other.total)
}

spec fn are_in_league(bowlers: [Bowler], lines: [Line]) -> Bool {
  every line in lines { bowlers.count(bowler => bowler.id == line.bowler_id) == 1 }
}

spec fn lists_once(rows: [BowlerRow], lines: [Line]) -> Bool {
  every line in lines { rows.count(row => row.bowler_id == line.bowler_id) == 1 }
}

proof fn bowlers_add_up(team: TeamRow, season: Season, decided: [MatchResult]) {
  require team.is_right(season, decided)
  claim if are_in_league(season.bowlers, lines_of(decided, team.team_id)) {
    team.total == team.bowlers.sum(row => row.total) + team.vacancy_points
  }

  lines = lines_of(decided, team.team_id)
  standings.lines_add_up(decided, team.team_id)
  prove every row in team.bowlers { row.total == own_total(lines, row) }
  if are_in_league(season.bowlers, lines) {
    owed = owed_a_row(season.bowlers, team.team_id, lines)
    prove identical(team.bowlers.map(row => row.bowler_id), owed.map(bowler => bowler.id))
    prove every line in lines {
      team.bowlers.count(row => row.bowler_id == line.bowler_id) == 1
    } by {
      scorer_is_owed_a_row(season.bowlers, team.team_id, lines, line)
    }

    each_line_counts_once(team.bowlers, lines)
  }
}

proof fn scorer_is_owed_a_row(bowlers: [Bowler], team_id: TeamId, lines: [Line], line: Line) {
  require lines.has(line)
  claim owed_a_row(bowlers, team_id, lines).count(bowler => bowler.id == line.bowler_id)
    == bowlers.count(bowler => bowler.id == line.bowler_id)

  if bowlers.size > 0 {
    scorer_is_owed_a_row(bowlers[..bowlers.size - 1], team_id, lines, line)
  }
}

spec fn own_total(lines: [Line], row: BowlerRow) -> Int {
  own_lines(lines, row.bowler_id).sum(line => line.total)
}

proof fn each_line_counts_once(rows: [BowlerRow], lines: [Line]) {
  require lists_once(rows, lines)
  claim rows.sum(row => own_total(lines, row)) == lines.sum(line => line.total)

  if lines.size > 0 {
    each_line_counts_once(rows, lines[..lines.size - 1])
    last_line_counts(rows, lines)
  }
}

proof fn last_line_counts(rows: [BowlerRow], lines: [Line]) {
  require lines.size > 0

  spec last = lines[lines.size - 1]
  claim rows.sum(row => own_total(lines, row))
    == rows.sum(row => own_total(lines[..lines.size - 1], row))
      + last.total * rows.count(row => row.bowler_id == last.bowler_id)

  if rows.size > 0 { last_line_counts(rows[..rows.size - 1], lines) }
}
