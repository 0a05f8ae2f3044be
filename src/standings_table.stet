// The standings as they're shown: each team's record from standings.stet, with its name and a row
// for each of its bowlers.
part standings_table_proofs

import json { Json }
import ./access { Bowler }
import ./handicaps { History, Series, Settings, average_of, earlier }
import ./league { BowlerId, TeamId, Week }
import ./results { Line, MatchResult }
import ./schedule { Match, pairing_of }
import ./scoring { Score }
import ./standings { Contribution, Ranked, lines_of, own_lines }
import ./teams { Team }

// What a bowler scored for one team. `total` is `pins`, `handicap_points` and `absent_points`
// together. `average` is of their games for every team, and includes the week that was asked for.
data BowlerRow {
  bowler_id: BowlerId,
  name: Text,
  games: Int,
  pins: Int,
  handicap_points: Int,
  absent_games: Int,
  absent_points: Int,
  total: Int,
  average: Score?,
}

BowlerRow is Json { writes_null = true }

data TeamRow {
  rank: Int,
  team_id: TeamId,
  name: Text,
  points: Int,
  wins: Int,
  ties: Int,
  losses: Int,
  total: Int,
  vacancy_points: Int,
  bowlers: List<BowlerRow>,
}

pub data Table is Json { teams: List<TeamRow> }

// All that the standings depend on, as it was at one moment.
pub data Season {
  through: Week,
  teams: List<Team>,
  bowlers: List<Bowler>,
  settings: List<Settings>,
  decided: List<Match>,
  series: List<Series>,
}

pub fn Season.table(self) -> Table {
  // Each team has one row, which agrees with the matches' results.
  claim is_permutation(result.teams.map(row => row.team_id), @teams.map(team => team.id))
  claim every row in result.teams { row.is_right(self, @results(History(@series))) }

  // The bowlers' totals and the empty places add up to the team's total, whichever teams its
  // bowlers are on now.
  claim every row in result.teams {
    if are_in_league(@bowlers, lines_of(@results(History(@series)), row.team_id)) {
      row.total == row.bowlers.sum(bowler => bowler.total) + row.vacancy_points
    }
  } by {
    bowlers_add_up(row, self, @results(History(@series)))
  }

  claim every row in result.teams {
    row.rank == 1 + result.teams.count(other => other.outranks(row))
  }

  claim every i, row in result.teams {
    every j, other in result.teams {
      if row.outranks(other) { row.rank < other.rank and i < j }
    }
  }

  history = History(@series)
  decided = @results(history)
  ranked = standings.rank(@teams.map(team => team.id), decided)
  Table { teams: ranked.map(row => @team_row(history, row)) }
}

fn Season.results(self, history: History) -> List<MatchResult> {
  claim result.size == @decided.size
  claim every at, fixture in @decided {
    result[at] == results.result_of(history, pairing_of(fixture, @settings))
  }

  @decided.map(fixture => results.result_of(history, pairing_of(fixture, @settings)))
}

fn Season.team_row(self, history: History, row: Ranked) -> TeamRow {
  claim result.rank == row.rank and result.team_id == row.standing.team_id
  claim result.points == row.standing.points and result.total == row.standing.total
  claim every decided: [MatchResult] {
    if row.standing.is_right(decided) and identical(history.series, @series) {
      result.is_right(self, decided)
    }
  }

  standing = row.standing
  team = @teams.first_where(each => each.id == standing.team_id)
    else panic("only the season's own teams are ranked")
  listed = listed_under(team.id, @bowlers, standing.contributions)
  shown = TeamRow {
    rank: row.rank,
    team_id: standing.team_id,
    name: team.name,
    points: standing.points,
    wins: standing.wins,
    ties: standing.ties,
    losses: standing.losses,
    total: standing.total,
    vacancy_points: standing.vacancy_points,
    bowlers: listed.map(bowler => {
      bowler_row(bowler, standing.contributions, history.average_before(bowler.id, @through + 1))
    }),
  }

  prove every at, bowler in listed {
    every lines: [Line] {
      if standings.accounts_for(standing.contributions, lines) {
        shown.bowlers[at].adds_up(bowler, lines)
      }
    }
  }

  prove every decided: [MatchResult] {
    if standings.accounts_for(standing.contributions, lines_of(decided, standing.team_id))
        and identical(history.series, @series) {
      shown.lists(self, lines_of(decided, standing.team_id))
    }
  } by {
    spec lines = lines_of(decided, standing.team_id)
    prove identical(listed, owed_a_row(@bowlers, standing.team_id, lines))
    prove every at, one in shown.bowlers { one.adds_up(listed[at], lines) }
  }

  shown
}

// A team's present bowlers, and any others who have a game or an absence in its decided matches.
fn listed_under(team_id: TeamId, bowlers: [Bowler], contributions: [Contribution]) -> List<Bowler> {
  claim every lines: [Line] {
    if standings.accounts_for(contributions, lines) {
      identical(result, owed_a_row(bowlers, team_id, lines))
    }
  }

  bowlers.filter(bowler => {
    bowler.team_id == team_id or contributions.any(one => one.bowler_id == bowler.id)
  })
}

fn bowler_row(bowler: Bowler, contributions: [Contribution], average: Score?) -> BowlerRow {
  claim result.average == average
  claim every lines: [Line] {
    if standings.accounts_for(contributions, lines) { result.adds_up(bowler, lines) }
  }

  own = contributions.first_where(each => each.bowler_id == bowler.id)
    else Contribution { bowler_id: bowler.id }
  Contribution { bowler_id, games, pins, absent_games, absent_points, total } = own
  BowlerRow {
    bowler_id,
    name: bowler.name,
    games,
    pins,
    handicap_points: total - pins - absent_points,
    absent_games,
    absent_points,
    total,
    average,
  }
}
