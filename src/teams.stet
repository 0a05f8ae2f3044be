// The secretary enters the teams, enters and moves bowlers, names captains, and hands out tokens.
import error
import json { Json }
import sql { Row }
import server/auth
import server/db { Tx }
import server/http { Created }
import server/row
import server/verbs { Verbs }
import ./access { Bowler, Member, Secretary }
import ./league { BowlerId, TeamId }

pub fn add_routes(edit router: http.Router<access.Identity>) {
  router.query("GET /teams", list_teams)
  router.change("POST /teams", add_team)
  router.change("POST /teams/:id/bowlers", add_bowler)
  router.change("PUT /teams/:id/captain", name_captain)
  router.change("PUT /bowlers/:id/team", move_bowler)

  // A token is never stored, so a retry can't be sent the same one. It gets a new one.
  router.change("POST /bowlers/:id/token", replace_token, key: :ignored)
}

pub data Team is Row { id: TeamId, name: Text, captain_id: BowlerId? }

pub fn all_teams(edit tx: Tx) -> List<Team> {
  tx.all<Team>("select * from {access.teams()} order by id")
}

pub fn all_bowlers(edit tx: Tx) -> List<Bowler> {
  tx.all<Bowler>("select * from {access.bowlers()} bowler order by id")
}

// A team and its present bowlers, in the order in which they were entered.
pub data Roster { team: Team, bowlers: List<Bowler> }

pub fn rosters(edit tx: Tx) -> List<Roster> {
  by_team = all_bowlers(edit tx).group_by(bowler => bowler.team_id)
  all_teams(edit tx).map(team => Roster { team, bowlers: by_team.get(team.id) else [] })
}

data BowlerView { id: BowlerId, name: Text }
data TeamView { id: TeamId, name: Text, captain_id: BowlerId?, bowlers: List<BowlerView> }
TeamView is Json { writes_null = true }
data TeamList is Json { teams: List<TeamView> }

fn list_teams(_: Member, edit tx: Tx) -> TeamList {
  TeamList {
    teams: rosters(edit tx).map(roster => TeamView {
      id: roster.team.id,
      name: roster.team.name,
      captain_id: roster.team.captain_id,
      bowlers: roster.bowlers.map(bowler => BowlerView { id: bowler.id, name: bowler.name }),
    }),
  }
}

type Name = Text where 1 <= it.char_count() <= 100 and not it.is_blank()

data Named is Json { name: Name }
data Added is Json, Row { id: Int }

fn add_team(secretary: Secretary, edit tx: Tx, new: Named) -> Created<Added> {
  added = tx.execute_one<Added>("""
    insert into {access.teams_for(secretary)} (name) values ({new.name})
    on conflict (name) do nothing returning id
    """)
  Created(added else fail error.conflict("another team has that name", code: "name_taken"))
}

fn add_bowler(secretary: Secretary, edit tx: Tx, id: Int, new: Named) -> Created<Added> {
  team = error.found(tx.find<Team>(access.teams(), id))
  Created(row.required(tx.execute_one<Added>("""
    insert into {access.bowlers_for(secretary)} (team_id, name) values ({team.id}, {new.name})
    returning id
    """)))
}

data NewCaptain is Json { bowler_id: BowlerId }

fn name_captain(secretary: Secretary, edit tx: Tx, id: Int, new: NewCaptain) {
  team = error.found(tx.find<Team>(access.teams(), id))
  if not bowler_ids(edit tx, team.id).has(new.bowler_id) { fail not_on_team(new.bowler_id) }
  tx.must_change(
    "update {access.teams_for(secretary)} set captain_id = {new.bowler_id} where id = {team.id}"
  )
}

data NewTeam is Json { team_id: TeamId }

fn move_bowler(secretary: Secretary, edit tx: Tx, id: Int, new: NewTeam) {
  bowler = error.found(tx.find<Bowler>(access.bowlers(), id))
  check_exists(edit tx, new.team_id)
  if new.team_id == bowler.team_id { return }
  if row.required(tx.find<Team>(access.teams(), bowler.team_id)).captain_id == bowler.id {
    fail error.conflict("a captain can't move until another is named", code: "is_captain")
  }

  tx.must_change(
    "update {access.bowlers_for(secretary)} set team_id = {new.team_id} where id = {bowler.id}"
  )
}

pub fn check_exists(edit tx: Tx, team_id: TeamId) {
  if tx.find<Team>(access.teams(), team_id) is none {
    fail error.bad_request("there's no team {Int(team_id)}", code: "no_such_team")
  }
}

// The team's present bowlers.
pub fn bowler_ids(edit tx: Tx, team_id: TeamId) -> List<BowlerId> {
  tx.all<BowlerId>("select id from {access.bowlers()} bowler where team_id = {team_id}")
}

pub fn not_on_team(bowler_id: BowlerId) -> error.Error {
  error.bad_request("bowler {Int(bowler_id)} isn't on that team", code: "not_on_team")
}

// The bowler's last token stops working.
fn replace_token(secretary: Secretary, edit tx: Tx, id: Int) -> http.Response {
  token = auth.new_token()
  tx.must_change(
    "update {access.bowlers_for(secretary)} set token_hash = {token.hash} where id = {id}"
  )
  http.json_with_token(201, "token", token)
}
