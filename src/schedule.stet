// The secretary supplies the handicap settings, and schedules each week's matches.
import error
import json { Json }
import sql { Row }
import server/db { Page, Tx }
import server/http { Created }
import server/owned
import server/row
import server/verbs { Verbs }
import ./access { Captain, Member, Secretary }
import ./handicaps { Percent, Settings }
import ./league { GameCount, LineupSize, MatchId, TeamId, Week }
import ./results { Pairing }
import ./scoring { Score }
import ./sheets { Status }
import ./teams

pub fn add_routes(edit router: http.Router<access.Identity>) {
  router.query("GET /settings", list_settings)
  router.change("PUT /settings/:from_week", put_settings)
  router.read("GET /matches", list_matches)
  router.change("POST /matches", add_match)
  router.change("DELETE /matches/:id", cancel_match)
}

// ## Settings

pub fn all_settings(edit tx: Tx) -> List<Settings> {
  tx.all<Settings>("select * from {access.settings()} order by from_week")
}

data SettingsList is Json { settings: List<Settings> }

fn list_settings(_: Member, edit tx: Tx) -> SettingsList {
  SettingsList { settings: all_settings(edit tx) }
}

data NewSettings {
  base: Score,
  percent: Percent,
  absent_penalty: Score?,
  vacancy_score: Score?,
  min_bowlers: LineupSize?,
}

NewSettings is Json { null_is_none = false }

// A number that's left out keeps the value that held for the week, which is saved as its own.
fn put_settings(secretary: Secretary, edit tx: Tx, from_week: Week, new: NewSettings) {
  held = handicaps.settings_for(all_settings(edit tx), from_week)
  absent_penalty = new.absent_penalty else held?.absent_penalty else 10
  vacancy_score = new.vacancy_score else held?.vacancy_score else 0
  min_bowlers = new.min_bowlers else held?.min_bowlers else 1
  tx.execute("""
    insert into {access.settings_for(secretary)}
      (from_week, base, percent, absent_penalty, vacancy_score, min_bowlers)
    values ({from_week}, {new.base}, {new.percent},
      {absent_penalty}, {vacancy_score}, {min_bowlers})
    on conflict (from_week) do update set base = excluded.base, percent = excluded.percent,
      absent_penalty = excluded.absent_penalty, vacancy_score = excluded.vacancy_score,
      min_bowlers = excluded.min_bowlers
    """)
}

// ## Matches

// The limits are the same for both teams, so that neither can win by entering more games.
pub data Match {
  id: MatchId,
  week: Week,
  home_id: TeamId,
  away_id: TeamId,
  bowlers_per_team: LineupSize,
  games_per_bowler: GameCount,
}

pub Match is Json
pub Match is Row

pub fn Match.check_captain(self, captain: Captain) {
  if captain.team_id != @home_id and captain.team_id != @away_id {
    fail error.forbidden("your team isn't in this match")
  }
}

pub fn pairing_of(fixture: Match, all_settings: [Settings]) -> Pairing {
  claim result.week == fixture.week and result.places == fixture.bowlers_per_team
  claim result.home_id == fixture.home_id and result.away_id == fixture.away_id
  claim handicaps.settings_for(all_settings, fixture.week) == result.settings

  Match { week, home_id, away_id, .. } = fixture
  settings = handicaps.settings_for(all_settings, week)
    else panic("the database refuses a match in a week that has no settings")
  Pairing { week, home_id, away_id, places: fixture.bowlers_per_team, settings }
}

type Paging = owned.Wanted<200>

fn list_matches(_: Member, paging: Paging) -> Page<Match> {
  db.page<Match>(access.matches(), "week, id", paging.page())
}

data NewMatch is Json {
  week: Week,
  home_id: TeamId,
  away_id: TeamId,
  bowlers_per_team: LineupSize,
  games_per_bowler: GameCount,
}

// The database refuses a team's second match of a week, and a week that has no settings.
fn add_match(secretary: Secretary, edit tx: Tx, new: NewMatch) -> Created<Match> {
  if new.home_id == new.away_id { fail error.bad_request("a team can't play itself") }
  for id in [new.home_id, new.away_id] { teams.check_exists(edit tx, id) }

  Created(row.required(tx.execute_one<Match>("""
    insert into {access.matches_for(secretary)}
      (week, home_id, away_id, bowlers_per_team, games_per_bowler)
    values ({new.week}, {new.home_id}, {new.away_id}, {new.bowlers_per_team}, {new.games_per_bowler})
    returning *
    """)))
}

// Only "true" discards. A Bool would also take "1", "yes" and "on".
data Cancellation is http.Query { discard: Text = "" }

fn cancel_match(secretary: Secretary, edit tx: Tx, id: Int, asked: Cancellation) {
  statuses = tx.all<Status>("select status from {access.sheets()} where match_id = {id}")
  if statuses.has(:confirmed) { fail error.conflict("that match has confirmed games") }
  if statuses.has(:pending) {
    if asked.discard != "true" {
      fail error.conflict(
        "that match has a pending sheet, so add ?discard=true to erase it",
        code: "has_pending_sheet",
      )
    }

    // The database never erases a sheet that's still pending.
    tx.execute(
      "update {access.sheets_to_discard(secretary)} set status = 'replaced' where match_id = {id}"
    )
  }

  tx.must_change("delete from {access.matches_for(secretary)} where id = {id}")
}
