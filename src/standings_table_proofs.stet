// The terms that the claims in standings_table.stet use, and the proofs that they need.
part of standings_table

// ## What the standings should say

spec fn TeamRow.is_right(self, season: Season, decided: [MatchResult]) -> Bool {
  opaque
  @wins == standings.wins_of(decided, @team_id)
    and @ties == standings.ties_of(decided, @team_id)
    and @losses == standings.losses_of(decided, @team_id)
    and @points == 2 * @wins + @ties
    and @total == standings.total_of(decided, @team_id)
    and @vacancy_points == standings.vacancy_points_of(decided, @team_id)
    and season.teams.any(team => team.id == @team_id and team.name == @name)
    and @lists(season, lines_of(decided, @team_id))
}

spec fn owed_a_row(bowlers: [Bowler], team_id: TeamId, lines: [Line]) -> [Bowler] {
  bowlers.filter(
    bowler => bowler.team_id == team_id or lines.any(line => line.bowler_id == bowler.id)
  )
}

// Each bowler who's owed a row has one, whose average includes the week that was asked for.
spec fn TeamRow.lists(self, season: Season, lines: [Line]) -> Bool {
  opaque
  owed = owed_a_row(season.bowlers, @team_id, lines)
  @bowlers.size == owed.size and every at, row in @bowlers {
    row.adds_up(owed[at], lines)
      and row.average == average_of(earlier(season.series, row.bowler_id, season.through + 1))
  }
}

spec fn BowlerRow.adds_up(self, bowler: Bowler, lines: [Line]) -> Bool {
  opaque
  @bowler_id == bowler.id
    and @name == bowler.name
    and @games == own_lines(lines, bowler.id).sum(line => line.games)
    and @pins == own_lines(lines, bowler.id).sum(line => line.pins)
    and @absent_games == own_lines(lines, bowler.id).sum(line => line.absent_games)
    and @absent_points == own_lines(lines, bowler.id).sum(line => line.absent_points)
    and @total == own_lines(lines, bowler.id).sum(line => line.total)
    and @pins + @handicap_points + @absent_points == @total
}

spec fn TeamRow.outranks(self, other: TeamRow) -> Bool {
  @points > other.points or (@points == other.points and @total > other.total)
}

spec fn are_in_league(bowlers: [Bowler], lines: [Line]) -> Bool {
  every line in lines { bowlers.count(bowler => bowler.id == line.bowler_id) == 1 }
}

// ## Proofs

// Whoever is on each team now, every match has the same result, and every team the same record.
pub proof fn moves_are_ignored(before: Season, after: Season, was: Table, now: Table) {
  require identical(after, Season { ..before, bowlers: after.bowlers })
  require identical(was, before.table()) and identical(now, after.table())
  claim after.results(History(after.series)) == before.results(History(before.series))
  claim every a in was.teams {
    every b in now.teams {
      if a.team_id == b.team_id { a.points == b.points and a.total == b.total }
    }
  }
}

spec fn lists_once(rows: [BowlerRow], lines: [Line]) -> Bool {
  every line in lines { rows.count(row => row.bowler_id == line.bowler_id) == 1 }
}

proof fn bowlers_add_up(team: TeamRow, season: Season, decided: [MatchResult]) {
  require team.is_right(season, decided)
  claim if are_in_league(season.bowlers, lines_of(decided, team.team_id)) {
    team.total == team.bowlers.sum(row => row.total) + team.vacancy_points
  }

  lines = lines_of(decided, team.team_id)
  standings.lines_add_up(decided, team.team_id)
  prove every row in team.bowlers { row.total == own_total(lines, row) }
  if are_in_league(season.bowlers, lines) {
    owed = owed_a_row(season.bowlers, team.team_id, lines)
    prove identical(team.bowlers.map(row => row.bowler_id), owed.map(bowler => bowler.id))
    prove every line in lines {
      team.bowlers.count(row => row.bowler_id == line.bowler_id) == 1
    } by {
      scorer_is_owed_a_row(season.bowlers, team.team_id, lines, line)
    }

    each_line_counts_once(team.bowlers, lines)
  }
}

proof fn scorer_is_owed_a_row(bowlers: [Bowler], team_id: TeamId, lines: [Line], line: Line) {
  require lines.has(line)
  claim owed_a_row(bowlers, team_id, lines).count(bowler => bowler.id == line.bowler_id)
    == bowlers.count(bowler => bowler.id == line.bowler_id)

  if bowlers.size > 0 {
    scorer_is_owed_a_row(bowlers[..bowlers.size - 1], team_id, lines, line)
  }
}

spec fn own_total(lines: [Line], row: BowlerRow) -> Int {
  own_lines(lines, row.bowler_id).sum(line => line.total)
}

proof fn each_line_counts_once(rows: [BowlerRow], lines: [Line]) {
  require lists_once(rows, lines)
  claim rows.sum(row => own_total(lines, row)) == lines.sum(line => line.total)

  if lines.size > 0 {
    each_line_counts_once(rows, lines[..lines.size - 1])
    last_line_counts(rows, lines)
  }
}

proof fn last_line_counts(rows: [BowlerRow], lines: [Line]) {
  require lines.size > 0

  spec last = lines[lines.size - 1]
  claim rows.sum(row => own_total(lines, row))
    == rows.sum(row => own_total(lines[..lines.size - 1], row))
      + last.total * rows.count(row => row.bowler_id == last.bowler_id)

  if rows.size > 0 { last_line_counts(rows[..rows.size - 1], lines) }
}
