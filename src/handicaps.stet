// Averages, and the handicaps and absences' scores that come from them.
import json { Json }
import sql { Row }
import ./league { BowlerId, GameSet, LineupSize, TeamId, Week }
import ./scoring { Score }

// ## Settings

pub type Percent = Int where 0 <= it <= 100

// These hold from their week until the next week that has its own.
pub data Settings {
  from_week: Week,
  base: Score,
  percent: Percent,
  absent_penalty: Score,
  vacancy_score: Score,
  min_bowlers: LineupSize,
}

pub Settings is Json
pub Settings is Row

pub fn settings_for(all: [Settings], week: Week) -> Settings? {
  claim (result is none) == all.all(each => each.from_week > week)
  claim if result is some(found) {
    all.has(found)
      and found.from_week <= week
      and all.all(each => each.from_week <= found.from_week or each.from_week > week)
  }

  all.filter(each => each.from_week <= week).max_by(each => each.from_week)
}

// The points that are added to each of a bowler's games. A newcomer, with no average, gets none.
pub fn Settings.handicap(self, average: Score?) -> Score {
  claim if average is some(known) and known < @base {
    100 * result <= (@base - known) * @percent < 100 * (result + 1)
  } else {
    result == 0
  }

  known = average else return 0
  max(@base - known, 0) * @percent / 100
}

// A handicap helps the weaker bowler, but never so much that it pays to have the lower average.
pub proof fn handicap_only_narrows_the_gap(settings: Settings, weaker: Score, stronger: Score) {
  require weaker <= stronger
  claim settings.handicap(weaker) >= settings.handicap(stronger)
  claim weaker + settings.handicap(weaker) <= stronger + settings.handicap(stronger)
}

// What a missed game scores, handicap included, if enough of the team bowled in it.
pub fn Settings.absence_score(self, average: Score?) -> Int {
  claim if average is some(known) {
    result == @handicap(known) + if known > @absent_penalty { known - @absent_penalty } else { 0 }
  } else {
    result == @vacancy_score
  }

  // Staying at home never costs the team points, and never beats bowling one's average.
  claim result >= 0
  claim if average is some(known) { result <= known + @handicap(known) }

  known = average else return @vacancy_score
  max(known - @absent_penalty, 0) + @handicap(known)
}

// ## Averages

// One bowler's confirmed games and absences for one team on one night. `games` and `pins` are of
// those bowled.
pub data Series {
  week: Week,
  team_id: TeamId,
  bowler_id: BowlerId,
  games: Int,
  pins: Int,
  bowled: GameSet,
  missed: GameSet,
} where games == bowled.size() and 0 <= pins <= 300 * games

pub Series is Row

// The league's confirmed games, in any order.
pub type History {
  pub readonly series: List<Series>,
  by_bowler: Map<BowlerId, List<Series>>,
  by_team: Map<TeamId, List<Series>>,
}
  claim every one in @series { @by_bowler.has(one.bowler_id) and @by_team.has(one.team_id) }
  claim every id, own in @by_bowler { identical(own, @series.filter(one => one.bowler_id == id)) }
  claim every id, own in @by_team { identical(own, @series.filter(one => one.team_id == id)) }

pub fn History.new(series: [Series]) -> History {
  claim identical(result.series, series)

  History {
    series,
    by_bowler: series.group_by(one => one.bowler_id),
    by_team: series.group_by(one => one.team_id),
  }
}

pub fn History.night_of(self, team_id: TeamId, week: Week) -> List<Series> {
  claim identical(
    result,
    @series.filter(one => one.team_id == team_id).filter(one => one.week == week),
  )

  own = @by_team.get(team_id) else return []
  own.filter(one => one.week == week)
}

// The average that a bowler brings to a night, which is none if they have no earlier game.
pub fn History.average_before(self, bowler_id: BowlerId, week: Int) -> Score? {
  claim result == average_of(earlier(@series, bowler_id, week))

  own = try @by_bowler.get(bowler_id)
  counted = own.filter(one => one.week < week)
  games = counted.sum(one => one.games)
  if games == 0 { return none }
  counted.sum(one => one.pins) / games
}

pub spec fn earlier(series: [Series], bowler_id: BowlerId, week: Int) -> [Series] {
  series.filter(one => one.bowler_id == bowler_id).filter(one => one.week < week)
}

pub spec fn average_of(series: [Series]) -> Int? {
  games = series.sum(one => one.games)
  if games == 0 { none } else { series.sum(one => one.pins) / games }
}

pub proof fn order_of_entry_is_ignored(a: History, b: History, bowler_id: BowlerId, week: Week) {
  require is_permutation(a.series, b.series)
  claim a.average_before(bowler_id, week) == b.average_before(bowler_id, week)
}

// Neither the night's own games, nor later ones, nor anybody else's can move an average.
pub proof fn other_games_are_ignored(
  before: History,
  after: History,
  added: [Series],
  bowler_id: BowlerId,
  week: Week,
) {
  require identical(after.series, before.series + added)
  require every one in added { one.week >= week or one.bowler_id != bowler_id }
  claim after.average_before(bowler_id, week) == before.average_before(bowler_id, week)

  own_added = added.filter(one => one.bowler_id == bowler_id)
  filter_none(own_added, one => one.week < week)
}

// Absences can be added, moved or struck off, on any night, and no average changes. Empty places
// aren't in a History at all.
pub proof fn absences_are_ignored(a: History, b: History, bowler_id: BowlerId, week: Week) {
  require identical(without_absences(a.series), without_absences(b.series))
  claim a.average_before(bowler_id, week) == b.average_before(bowler_id, week)

  only_bowled_games_count(a.series, bowler_id, week)
  only_bowled_games_count(b.series, bowler_id, week)
}

spec fn without_absences(series: [Series]) -> [Series] {
  series.filter(one => one.games > 0).map(one => Series { ..one, missed: GameSet(0) })
}

proof fn only_bowled_games_count(series: [Series], bowler_id: BowlerId, week: Week) {
  spec all = earlier(series, bowler_id, week)
  spec bowled = earlier(without_absences(series), bowler_id, week)
  claim all.sum(one => one.games) == bowled.sum(one => one.games)
  claim all.sum(one => one.pins) == bowled.sum(one => one.pins)

  if series.size > 0 {
    (rest, last) = (series[..series.size - 1], series[series.size - 1..])
    only_bowled_games_count(rest, bowler_id, week)
    prove identical(series, rest + last)
    prove identical(without_absences(series), without_absences(rest) + without_absences(last))
    earlier_adds_up(rest, last, bowler_id, week)
    earlier_adds_up(without_absences(rest), without_absences(last), bowler_id, week)
    prove identical(last, [series[series.size - 1]])
  }
}

proof fn earlier_adds_up(a: [Series], b: [Series], bowler_id: BowlerId, week: Week) {
  claim identical(
    earlier(a + b, bowler_id, week),
    earlier(a, bowler_id, week) + earlier(b, bowler_id, week),
  )
}
