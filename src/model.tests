// A plain model of the league, which says what each report should hold. It's written from the spec,
// and calls none of the server's code. It keeps only the confirmed games and absences as they
// should be, and knows nothing of disputes, of corrections or of the order of entry. Each is for
// the team that it was scored for, and a bowler's own `team` is their present one.
import json { Json }

pub data Team { id: Int, name: Text }
pub data Bowler { id: Int, team: Int, name: Text }
pub data Match { id: Int, week: Int, home: Int, away: Int, places: Int, games: Int }
pub data Sheet { id: Int, week: Int, team: Int }
pub data Game { week: Int, team: Int, bowler: Int, number: Int, score: Int, frames: Text }

pub data Settings {
  from_week: Int,
  base: Int,
  percent: Int,
  absent_penalty: Int = 10,
  vacancy_score: Int = 0,
  min_bowlers: Int = 1,
}

// A place on a sheet. An absence is nothing more.
pub data Slot { week: Int, team: Int, bowler: Int, number: Int }

pub data Model {
  teams: List<Team> = [],
  bowlers: List<Bowler> = [],
  settings: List<Settings> = [],
  matches: List<Match> = [],
  sheets: List<Sheet> = [],
  games: List<Game> = [],
  absences: List<Slot> = [],
}

pub fn Game.slot(self) -> Slot {
  Slot { week: @week, team: @team, bowler: @bowler, number: @number }
}

pub fn Model.is_taken(self, slot: Slot) -> Bool {
  @games.any(each => each.slot() == slot) or @absences.has(slot)
}

pub fn Model.places_taken(self, team: Int, week: Int, number: Int) -> Int {
  @bowlers.count(bowler => @is_taken(Slot { week, team, bowler: bowler.id, number }))
}

fn Model.games_for(self, team: Int, bowler: Int, weeks: [Int]) -> List<Game> {
  @games.filter(each => each.team == team and each.bowler == bowler and weeks.has(each.week))
}

fn Model.absences_for(self, team: Int, bowler: Int, weeks: [Int]) -> List<Slot> {
  @absences.filter(each => each.team == team and each.bowler == bowler and weeks.has(each.week))
}

pub fn Model.bowlers_of(self, team: Int) -> List<Bowler> {
  @bowlers.filter(each => each.team == team)
}

// ## Handicaps

fn Model.settings_in(self, week: Int) -> Settings {
  for earlier in reverse 1..=week {
    if @settings.last_where(each => each.from_week == earlier) is some(found) { return found }
  }

  panic("the season has settings from its first week")
}

fn Model.average(self, bowler: Int, week: Int) -> Int? {
  earlier = @games.filter(each => each.bowler == bowler and each.week < week)
  if earlier.is_empty() { none } else { earlier.sum(each => each.score) / earlier.size }
}

fn Model.handicap(self, bowler: Int, week: Int) -> Int {
  average = @average(bowler, week) else return 0
  Settings { base, percent, .. } = @settings_in(week)
  if average < base { (base - average) * percent / 100 } else { 0 }
}

fn Model.with_handicaps(self, games: [Game]) -> Int {
  games.sum(each => each.score + @handicap(each.bowler, each.week))
}

data HandicapRow { bowler_id: Int, team_id: Int, name: Text, average: Int?, handicap: Int }
HandicapRow is Json { writes_null = true }
data Night is Json { week: Int, settings: Settings, bowlers: List<HandicapRow> }

pub fn Model.handicaps_json(self, week: Int) -> Text {
  bowlers = @teams.flat_map(team => @bowlers_of(team.id)).map(bowler => HandicapRow {
    bowler_id: bowler.id,
    team_id: bowler.team,
    name: bowler.name,
    average: @average(bowler.id, week),
    handicap: @handicap(bowler.id, week),
  })

  json.encode(Night { week, settings: @settings_in(week), bowlers })
}

// ## Missing bowlers

fn Model.has_too_few(self, team: Int, week: Int, number: Int) -> Bool {
  bowled = @games.filter(each => each.week == week and each.number == number)
  bowled.count(each => each.team == team) < @settings_in(week).min_bowlers
}

fn Model.absence_points(self, absence: Slot) -> Int {
  Slot { week, team, bowler, number } = absence
  if @has_too_few(team, week, number) { return 0 }
  settings = @settings_in(week)
  average = @average(bowler, week) else return settings.vacancy_score
  max(0, average - settings.absent_penalty) + @handicap(bowler, week)
}

fn Model.vacancy_points(self, team: Int, fixture: Match) -> Int {
  var points = 0
  for number in 1..=fixture.games {
    if @has_too_few(team, fixture.week, number) { continue }
    taken = @places_taken(team, fixture.week, number)
    for _ in taken..fixture.places { points += @settings_in(fixture.week).vacancy_score }
  }

  points
}

// ## A match

data Line {
  bowler_id: Int,
  games: Int,
  pins: Int,
  average: Int?,
  handicap: Int,
  absent_games: Int,
  absent_points: Int,
  total: Int,
}

Line is Json { writes_null = true }
data Side { team_id: Int, forfeit: Bool, total: Int, vacancy_points: Int, lines: List<Line> }
data Outcome is Json { winner: Text, home: Side, away: Side }

fn Model.is_decided(self, fixture: Match) -> Bool {
  [fixture.home, fixture.away].all(team => {
    @sheets.any(sheet => sheet.week == fixture.week and sheet.team == team)
  })
}

fn Model.side(self, team: Int, fixture: Match) -> Side {
  (week, vacancy_points) = (fixture.week, @vacancy_points(team, fixture))
  var side = Side { team_id: team, forfeit: true, total: vacancy_points, vacancy_points, lines: [] }
  for bowler in @bowlers {
    bowled = @games_for(team, bowler.id, [week])
    missed = @absences_for(team, bowler.id, [week])
    if bowled.is_empty() and missed.is_empty() { continue }
    if not bowled.is_empty() { side.forfeit = false }
    absent_points = missed.sum(each => @absence_points(each))
    side.total += @with_handicaps(bowled) + absent_points
    side.lines.push(Line {
      bowler_id: bowler.id,
      games: bowled.size,
      pins: bowled.sum(each => each.score),
      average: @average(bowler.id, week),
      handicap: @handicap(bowler.id, week),
      absent_games: missed.size,
      absent_points,
      total: @with_handicaps(bowled) + absent_points,
    })
  }

  side
}

type Ending = win | tie | loss

fn Side.against(self, theirs: Side) -> Ending {
  if @forfeit { return :loss }
  if theirs.forfeit { return :win }
  if @total > theirs.total { :win } else if @total < theirs.total { :loss } else { :tie }
}

pub fn Model.result_json(self, fixture: Match) -> Text {
  if not @is_decided(fixture) { return "null" }
  (home, away) = (@side(fixture.home, fixture), @side(fixture.away, fixture))
  winner: Text = match (home.against(away), away.against(home)) {
    (:win, _) => "home"
    (_, :win) => "away"
    (:tie, _) => "tie"
    else => "none"
  }

  json.encode(Outcome { winner, home, away })
}

// The games that a confirmed sheet shows.
pub fn Model.games_json(self, sheet: Sheet) -> Text {
  shown = @bowlers.flat_map(bowler => {
    own = @games_for(sheet.team, bowler.id, [sheet.week])
    own.sorted_by(each => each.number).map(each => {
      "\{\"bowler_id\":{bowler.id},\"number\":{each.number},\"score\":{each.score},"
        + "\"frames\":{each.frames}}"
    })
  })

  "[{shown.join(",")}]"
}

pub fn Model.absences_json(self, sheet: Sheet) -> Text {
  shown = @bowlers.flat_map(bowler => {
    own = @absences_for(sheet.team, bowler.id, [sheet.week])
    own
      .sorted_by(each => each.number)
      .map(each => { "\{\"bowler_id\":{bowler.id},\"number\":{each.number}}" })
  })

  "[{shown.join(",")}]"
}

// ## Standings

data BowlerRow {
  bowler_id: Int,
  name: Text,
  games: Int,
  pins: Int,
  handicap_points: Int,
  absent_games: Int,
  absent_points: Int,
  total: Int,
  average: Int?,
}

BowlerRow is Json { writes_null = true }

data TeamRow {
  rank: Int = 0,
  team_id: Int,
  name: Text,
  points: Int = 0,
  wins: Int = 0,
  ties: Int = 0,
  losses: Int = 0,
  total: Int = 0,
  vacancy_points: Int = 0,
  bowlers: List<BowlerRow> = [],
}

data Table is Json { teams: List<TeamRow> }

fn Model.team_row(self, team: Team, through: Int) -> TeamRow {
  var row = TeamRow { team_id: team.id, name: team.name }, weeks = List<Int>()
  for fixture in @matches {
    if fixture.week > through or not @is_decided(fixture) { continue }
    if team.id != fixture.home and team.id != fixture.away { continue }
    ours = @side(team.id, fixture)
    match ours.against(@side(fixture.home + fixture.away - team.id, fixture)) {
      :win => {
        row.wins += 1
        row.points += 2
      }
      :tie => {
        row.ties += 1
        row.points += 1
      }
      :loss => row.losses += 1
    }

    row.total += ours.total
    row.vacancy_points += ours.vacancy_points
    weeks.push(fixture.week)
  }

  for bowler in @bowlers.sorted_by(each => each.id) {
    counted = @games_for(team.id, bowler.id, weeks)
    missed = @absences_for(team.id, bowler.id, weeks)
    if bowler.team != team.id and counted.is_empty() and missed.is_empty() { continue }
    absent_points = missed.sum(each => @absence_points(each))
    row.bowlers.push(BowlerRow {
      bowler_id: bowler.id,
      name: bowler.name,
      games: counted.size,
      pins: counted.sum(each => each.score),
      handicap_points: counted.sum(each => @handicap(bowler.id, each.week)),
      absent_games: missed.size,
      absent_points,
      total: @with_handicaps(counted) + absent_points,
      average: @average(bowler.id, through + 1),
    })
  }

  row
}

// A team's rank is the place of the first team that it's level with.
pub fn Model.standings_json(self, through: Int) -> Text {
  var rows = @teams.map(team => @team_row(team, through))
  rows.sort_by(row => (-row.points, -row.total, row.team_id))
  for at in 0..rows.size {
    is_level =
      at > 0 and (rows[at].points, rows[at].total) == (rows[at - 1].points, rows[at - 1].total)
    rows[at].rank = if is_level { rows[at - 1].rank } else { at + 1 }
  }

  json.encode(Table { teams: rows })
}
