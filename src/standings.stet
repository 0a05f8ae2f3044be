// The league table, from the results of the matches that have been decided.
import ./league { BowlerId, TeamId }
import ./results { Line, MatchResult, Side }

// What a bowler has added to their team's total.
pub data Contribution { bowler_id: BowlerId, games: Int, pins: Int, total: Int }

pub data Standing {
  team_id: TeamId,
  wins: Int,
  ties: Int,
  losses: Int,
  points: Int,
  total: Int,
  contributions: List<Contribution>,
}

pub data Ranked { rank: Int, standing: Standing }

fn standing_of(decided: [MatchResult], team_id: TeamId) -> Standing {
  claim result.team_id == team_id
  claim result.wins
    == decided.count(one => one.home.team_id == team_id and one.winner is :home)
      + decided.count(one => one.away.team_id == team_id and one.winner is :away)
  claim result.losses
    == decided.count(one => one.home.team_id == team_id and one.winner is :away)
      + decided.count(one => one.away.team_id == team_id and one.winner is :home)
  claim result.ties
    == decided.count(one => one.home.team_id == team_id and one.winner is :tie)
      + decided.count(one => one.away.team_id == team_id and one.winner is :tie)
  claim result.points == 2 * result.wins + result.ties

  // No pin is lost or counted twice on its way from a match to a bowler's contribution.
  claim result.total
    == decided.filter(one => one.home.team_id == team_id).sum(one => one.home.total)
      + decided.filter(one => one.away.team_id == team_id).sum(one => one.away.total)
  claim result.total == result.contributions.sum(one => one.total)

  at_home = decided.filter(one => one.home.team_id == team_id)
  away = decided.filter(one => one.away.team_id == team_id)
  wins = at_home.count(one => one.winner is :home) + away.count(one => one.winner is :away)
  ties = at_home.count(one => one.winner is :tie) + away.count(one => one.winner is :tie)
  losses = at_home.count(one => one.winner is :away) + away.count(one => one.winner is :home)

  sides = at_home.map(one => one.home) + away.map(one => one.away)
  proof sides_add_up(sides)
  Standing {
    team_id,
    wins,
    ties,
    losses,
    points: 2 * wins + ties,
    total: sides.sum(side => side.total),
    contributions: contributions_of(sides.flat_map(side => side.lines)),
  }
}

proof fn sides_add_up(sides: [Side]) {
  claim sides.flat_map(side => side.lines).sum(line => line.total) == sides.sum(side => side.total)

  if sides.size > 0 { sides_add_up(sides[..sides.size - 1]) }
}

fn contributions_of(lines: [Line]) -> List<Contribution> {
  claim result.sum(one => one.total) == lines.sum(line => line.total)
  claim every one in result {
    one.total == lines.filter(line => line.bowler_id == one.bowler_id).sum(line => line.total)
  }

  by_bowler = lines.group_by(line => line.bowler_id)
  proof sum_by_groups(lines, line => line.bowler_id, by_bowler, line => line.total)
  by_bowler.entry_list().map(entry => Contribution {
    bowler_id: entry.key,
    games: entry.value.sum(line => line.games),
    pins: entry.value.sum(line => line.pins),
    total: entry.value.sum(line => line.total),
  })
}

// Points come first, and then total pins with handicaps.
fn Standing.is_ahead_of(self, other: Standing) -> Bool {
  (@points, @total) > (other.points, other.total)
}

// The best team is first. Teams that are level share a rank, and keep their order in `teams`.
pub fn rank(teams: [TeamId], decided: [MatchResult]) -> List<Ranked> {
  all = teams.map(id => standing_of(decided, id))
  ranked = all.map(standing => Ranked {
    rank: 1 + all.count(other => other.is_ahead_of(standing)),
    standing,
  })

  ranked.sorted_by(row => row.rank)
}
