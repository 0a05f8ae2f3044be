// The result of a match. It's worked out afresh from the confirmed games whenever it's asked for,
// so a late entry or a correction can't leave a stale one behind.
import json { Json }
import ./handicaps { History, Series, Settings }
import ./league { BowlerId, GameCount, LineupSize, TeamId, Week, game_numbers }
import ./scoring { Score }

// One bowler's night. `games` and `pins` are of those bowled, and `handicap` is for each of them.
// `total` has all of that, and `absent_points`.
pub data Line {
  bowler_id: BowlerId,
  games: Int,
  pins: Int,
  average: Score?,
  handicap: Score,
  absent_games: Int,
  absent_points: Int,
  total: Int,
}

pub Line is Json { writes_null = true }

pub type Side {
  pub readonly team_id: TeamId,
  pub readonly forfeit: Bool,
  pub readonly total: Int,
  pub readonly vacancy_points: Int,
  pub readonly lines: List<Line>,
}
  claim @total == @lines.sum(line => line.total) + @vacancy_points
  claim @forfeit == @lines.all(line => line.games == 0)

pub Side is Json

// With `sum` in place of the loop, Side's claim isn't reliably proved.
fn Side.new(team_id: TeamId, take lines: List<Line>, vacancy_points: Int) -> Side {
  claim result.team_id == team_id and identical(result.lines, old lines)
  claim result.vacancy_points == vacancy_points

  var total = vacancy_points
  for line in lines { total += line.total }
  Side { team_id, forfeit: lines.all(line => line.games == 0), total, vacancy_points, lines }
}

// If both teams forfeit, neither wins, and both take a loss.
pub type Winner = home | away | tie | neither
pub Winner is Json { neither as "none" }

pub data MatchResult { winner: Winner, home: Side, away: Side }

// Who meets whom, with how many places in each game, and under which settings.
pub data Pairing {
  week: Week,
  home_id: TeamId,
  away_id: TeamId,
  places: LineupSize,
  settings: Settings,
}

// Absences and empty places score only in the games that enough of the team really bowled. Nobody
// can bowl a game that the match doesn't have, so that's never one of them.
fn games_with_enough_bowlers(night: [Series], settings: Settings) -> List<GameCount> {
  claim result == game_numbers.filter(number => bowlers_in(night, number) >= settings.min_bowlers)

  game_numbers.filter(number => night.count(one => one.bowled.has(number)) >= settings.min_bowlers)
}

spec fn bowlers_in(night: [Series], number: GameCount) -> Int {
  night.count(one => one.bowled.has(number))
}

// The database keeps a game from having more bowlers and absences than places.
fn empty_places(night: [Series], places: LineupSize, number: GameCount) -> Int {
  claim result + night.count(one => one.bowled.has(number) or one.missed.has(number)) == places

  places - night.count(one => one.bowled.has(number) or one.missed.has(number))
}

fn line_of(history: History, settings: Settings, series: Series, scoring: [GameCount]) -> Line {
  claim result.bowler_id == series.bowler_id
  claim result.games == series.games and result.pins == series.pins
  claim result.average
    == handicaps.average_of(handicaps.earlier(history.series, series.bowler_id, series.week))
  claim result.handicap == settings.handicap(result.average)
  claim result.absent_games == series.missed.size()
  claim result.absent_points
    == scoring.count(number => series.missed.has(number)) * settings.absence_score(result.average)
  claim result.total == series.pins + series.games * result.handicap + result.absent_points

  Series { bowler_id, games, pins, missed, .. } = series
  average = history.average_before(bowler_id, series.week)
  handicap = settings.handicap(average)
  absent_points = scoring.count(number => missed.has(number)) * settings.absence_score(average)
  total = pins + games * handicap + absent_points
  Line {
    bowler_id,
    games,
    pins,
    average,
    handicap,
    absent_games: missed.size(),
    absent_points,
    total,
  }
}

fn side_of(history: History, pairing: Pairing, team_id: TeamId) -> Side {
  spec own = history.night_of(team_id, pairing.week)
  spec enough = games_with_enough_bowlers(own, pairing.settings)
  claim result.team_id == team_id
  claim result.lines == own.map(one => line_of(history, pairing.settings, one, enough))
  claim result.vacancy_points
    == enough.sum(number => empty_places(own, pairing.places, number))
      * pairing.settings.vacancy_score

  // A team can't earn anything by staying at home, and can't forfeit a night on which it bowled.
  claim result.forfeit == own.all(one => one.games == 0)
  claim if result.forfeit { result.total == 0 }

  night = history.night_of(team_id, pairing.week)
  scoring = games_with_enough_bowlers(night, pairing.settings)
  lines = night.map(series => line_of(history, pairing.settings, series, scoring))
  vacancies = scoring.sum(number => empty_places(night, pairing.places, number))
  prove if night.all(one => one.games == 0) { scoring.size == 0 } by { nobody_bowled(night) }
  prove if night.all(one => one.games == 0) {
    every line in lines { line.total == 0 }
  }

  Side(team_id, lines, vacancies * pairing.settings.vacancy_score)
}

proof fn nobody_bowled(night: [Series]) {
  require every one in night { one.games == 0 }
  claim every number in game_numbers { bowlers_in(night, number) == 0 }

  prove every number in game_numbers {
    every one in night { not one.bowled.has(number) }
  }
}

pub fn result_of(history: History, pairing: Pairing) -> MatchResult {
  claim result.home == side_of(history, pairing, pairing.home_id)
  claim result.away == side_of(history, pairing, pairing.away_id)
  claim (result.winner is :home) == beats(result.home, result.away)
  claim (result.winner is :away) == beats(result.away, result.home)
  claim (result.winner is :neither) == (result.home.forfeit and result.away.forfeit)

  home = side_of(history, pairing, pairing.home_id)
  away = side_of(history, pairing, pairing.away_id)
  winner: Winner = match (home.forfeit, away.forfeit) {
    (true, true) => :neither
    (true, false) => :away
    (false, true) => :home
    _ if home.total > away.total => :home
    _ if away.total > home.total => :away
    else => :tie
  }

  MatchResult { winner, home, away }
}

spec fn beats(ours: Side, theirs: Side) -> Bool {
  not ours.forfeit and (theirs.forfeit or ours.total > theirs.total)
}

pub proof fn home_has_no_advantage(history: History, pairing: Pairing, swapped: Pairing) {
  require swapped == Pairing { ..pairing, home_id: pairing.away_id, away_id: pairing.home_id }
  claim (result_of(history, pairing).winner is :home)
    == (result_of(history, swapped).winner is :away)
}
