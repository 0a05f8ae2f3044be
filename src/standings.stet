// The league table, from the results of the matches that have been decided.
import ./league { BowlerId, TeamId }
import ./results { Line, MatchResult, Side }

// What a bowler has added to their team's total.
pub data Contribution {
  bowler_id: BowlerId,
  games: Int = 0,
  pins: Int = 0,
  absent_games: Int = 0,
  absent_points: Int = 0,
  total: Int = 0,
}

pub data Standing {
  team_id: TeamId,
  wins: Int,
  ties: Int,
  losses: Int,
  points: Int,
  total: Int,
  vacancy_points: Int,
  contributions: List<Contribution>,
}

pub data Ranked { rank: Int, standing: Standing }

fn standing_of(decided: [MatchResult], team_id: TeamId) -> Standing {
  claim result.team_id == team_id
  claim result.wins == wins_of(decided, team_id)
  claim result.losses == losses_of(decided, team_id)
  claim result.ties == ties_of(decided, team_id)
  claim result.points == 2 * result.wins + result.ties

  // No pin is lost or counted twice on its way from a match to a bowler's contribution.
  claim result.total == total_of(decided, team_id)
  claim result.vacancy_points == vacancy_points_of(decided, team_id)
  claim result.total == result.contributions.sum(one => one.total) + result.vacancy_points
  claim accounts_for(result.contributions, lines_of(decided, team_id))

  at_home = decided.filter(one => one.home.team_id == team_id)
  away = decided.filter(one => one.away.team_id == team_id)
  wins = at_home.count(one => one.winner is :home) + away.count(one => one.winner is :away)
  ties = at_home.count(one => one.winner is :tie) + away.count(one => one.winner is :tie)
  losses = at_home.count(one => one.winner is :away | :neither)
    + away.count(one => one.winner is :home | :neither)

  sides = at_home.map(one => one.home) + away.map(one => one.away)
  proof sides_add_up(sides)
  prove identical(sides, sides_of(decided, team_id))
  prove identical(sides.flat_map(side => side.lines), lines_of(decided, team_id)) by {
    flat_map_same(sides, side => side.lines, sides_of(decided, team_id), side => side.lines)
  }

  Standing {
    team_id,
    wins,
    ties,
    losses,
    points: 2 * wins + ties,
    total: sides.sum(side => side.total),
    vacancy_points: sides.sum(side => side.vacancy_points),
    contributions: contributions_of(sides.flat_map(side => side.lines)),
  }
}

pub proof fn lines_add_up(decided: [MatchResult], team_id: TeamId) {
  claim lines_of(decided, team_id).sum(line => line.total) + vacancy_points_of(decided, team_id)
    == total_of(decided, team_id)

  sides_add_up(sides_of(decided, team_id))
}

proof fn sides_add_up(sides: [Side]) {
  claim sides.flat_map(side => side.lines).sum(line => line.total)
      + sides.sum(side => side.vacancy_points)
    == sides.sum(side => side.total)

  if sides.size > 0 { sides_add_up(sides[..sides.size - 1]) }
}

fn contributions_of(lines: [Line]) -> List<Contribution> {
  claim result.sum(one => one.total) == lines.sum(line => line.total)
  claim accounts_for(result, lines)

  by_bowler = lines.group_by(line => line.bowler_id)
  proof sum_by_groups(lines, line => line.bowler_id, by_bowler, line => line.total)
  by_bowler.entry_list().map(entry => Contribution {
    bowler_id: entry.key,
    games: entry.value.sum(line => line.games),
    pins: entry.value.sum(line => line.pins),
    absent_games: entry.value.sum(line => line.absent_games),
    absent_points: entry.value.sum(line => line.absent_points),
    total: entry.value.sum(line => line.total),
  })
}

// Points come first, and then total pins with handicaps.
fn Standing.is_ahead_of(self, other: Standing) -> Bool {
  (@points, @total) > (other.points, other.total)
}

// The best team is first. Teams that are level share a rank, and keep their order in `teams`.
pub fn rank(teams: [TeamId], decided: [MatchResult]) -> List<Ranked> {
  claim is_permutation(result.map(row => row.standing.team_id), teams)
  claim every row in result { row.standing.is_right(decided) }
  claim every row in result {
    row.rank == 1 + result.count(other => outranks(other.standing, row.standing))
  }

  // No team is ranked or listed below one that it has done better than.
  claim every i, row in result {
    every j, other in result {
      if outranks(row.standing, other.standing) { row.rank < other.rank and i < j }
    }
  }

  all = teams.map(id => standing_of(decided, id))
  ranked = all.map(standing => Ranked {
    rank: 1 + all.count(other => other.is_ahead_of(standing)),
    standing,
  })

  spec unsorted = ranked
  sorted = ranked.sorted_by(row => row.rank)
  prove identical(unsorted.map(row => row.standing), all)
  proof permutation_map(sorted, unsorted, row => row.standing)
  prove every row in unsorted { row.rank == 1 + ahead_of(all, row.standing) }

  prove every row in sorted { row.rank == 1 + ahead_of(all, row.standing) }

  prove every row in sorted {
    every other in sorted {
      if outranks(row.standing, other.standing) { row.rank < other.rank }
    }
  } by {
    fewer_are_ahead(all, row.standing, other.standing)
  }

  sorted
}

spec fn ahead_of(all: [Standing], standing: Standing) -> Int {
  all.count(other => outranks(other, standing))
}

proof fn fewer_are_ahead(all: [Standing], better: Standing, worse: Standing) {
  claim if outranks(better, worse) {
    ahead_of(all, better) + Int(all.has(better)) <= ahead_of(all, worse)
  }

  if all.size > 0 { fewer_are_ahead(all[..all.size - 1], better, worse) }
}

// ## What the table should say
// The claims here and in standings_table.stet compare the code with these.

pub spec fn wins_of(decided: [MatchResult], team_id: TeamId) -> Int {
  decided.count(one => one.home.team_id == team_id and one.winner is :home)
    + decided.count(one => one.away.team_id == team_id and one.winner is :away)
}

pub spec fn losses_of(decided: [MatchResult], team_id: TeamId) -> Int {
  decided.count(one => one.home.team_id == team_id and one.winner is :away | :neither)
    + decided.count(one => one.away.team_id == team_id and one.winner is :home | :neither)
}

pub spec fn ties_of(decided: [MatchResult], team_id: TeamId) -> Int {
  decided.count(one => one.home.team_id == team_id and one.winner is :tie)
    + decided.count(one => one.away.team_id == team_id and one.winner is :tie)
}

pub spec fn total_of(decided: [MatchResult], team_id: TeamId) -> Int {
  decided.filter(one => one.home.team_id == team_id).sum(one => one.home.total)
    + decided.filter(one => one.away.team_id == team_id).sum(one => one.away.total)
}

pub spec fn vacancy_points_of(decided: [MatchResult], team_id: TeamId) -> Int {
  sides_of(decided, team_id).sum(side => side.vacancy_points)
}

spec fn sides_of(decided: [MatchResult], team_id: TeamId) -> [Side] {
  decided.filter(one => one.home.team_id == team_id).map(one => one.home)
    + decided.filter(one => one.away.team_id == team_id).map(one => one.away)
}

// A line for each night that one of the team's bowlers has bowled or missed in a decided match.
pub spec fn lines_of(decided: [MatchResult], team_id: TeamId) -> [Line] {
  sides_of(decided, team_id).flat_map(side => side.lines)
}

pub spec fn own_lines(lines: [Line], bowler_id: BowlerId) -> [Line] {
  lines.filter(line => line.bowler_id == bowler_id)
}

// Each bowler who has a line, and nobody else, has one contribution, which adds up their lines.
pub spec fn accounts_for(contributions: [Contribution], lines: [Line]) -> Bool {
  opaque
  (every line in lines { contributions.any(one => one.bowler_id == line.bowler_id) })
    and (every one in contributions { lines.any(line => line.bowler_id == one.bowler_id) })
    and (every i, one in contributions {
      every j, other in contributions { i == j or one.bowler_id != other.bowler_id }
    })
    and every one in contributions {
      one.games == own_lines(lines, one.bowler_id).sum(line => line.games)
        and one.pins == own_lines(lines, one.bowler_id).sum(line => line.pins)
        and one.absent_games == own_lines(lines, one.bowler_id).sum(line => line.absent_games)
        and one.absent_points == own_lines(lines, one.bowler_id).sum(line => line.absent_points)
        and one.total == own_lines(lines, one.bowler_id).sum(line => line.total)
    }
}

pub spec fn Standing.is_right(self, decided: [MatchResult]) -> Bool {
  @wins == wins_of(decided, @team_id)
    and @ties == ties_of(decided, @team_id)
    and @losses == losses_of(decided, @team_id)
    and @points == 2 * @wins + @ties
    and @total == total_of(decided, @team_id)
    and @vacancy_points == vacancy_points_of(decided, @team_id)
    and @total == @contributions.sum(one => one.total) + @vacancy_points
    and accounts_for(@contributions, lines_of(decided, @team_id))
}

pub spec fn outranks(a: Standing, b: Standing) -> Bool {
  a.points > b.points or (a.points == b.points and a.total > b.total)
}
