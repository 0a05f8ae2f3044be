// Who is calling, and which rows they may reach. Everyone in the league may read its rows. To write
// a table, a statement takes it from a function here, which asks for the caller who may do so.

import keys
import sql { Row }
import server/auth
import server/http { SignedIn, Staff }
import server/tables
import ./league { BowlerId, TeamId }

// ## Callers

// In order of rank, since the library knows a role by its number.
pub type Role = bowler | secretary

pub type Member = SignedIn<Text>
pub type Secretary = Staff<Text>

data TokenOwner is Row { id: Int }

// The secretary's token is a setting. A bowler's is stored, as its hash.
pub fn sign_in(request: http.SignInRequest, secretary_token: keys.Key) -> auth.SignIn<Text> {
  proof = auth.verify_key("SECRETARY_TOKEN", request.bearer(), secretary_token) catch e {
    return auth.key_unavailable(e)
  }

  if proof is not none {
    return auth.by_proof_lookup(proof, _ => :found("secretary", Int(Role.secretary)))
  }

  auth.by_hash(request.bearer(), hash => {
    owner = Bowlers.whole().find_by_token<TokenOwner>("token_hash", hash) else return :unknown
    :found("{owner.id}", Int(Role.bowler))
  })
}

// ## Tables

pub type Teams {}
Teams is tables.Shared { name = "team" }

pub fn teams() -> sql.Rows<Teams> { Teams.rows().read_only() }
pub fn teams_for(_: Secretary) -> sql.Writable<Teams, sql.Everyone> { Teams.rows() }

// A bowler never changes teams, so nobody can come to captain the opponents of their own games.
pub type Bowlers {}

Bowlers is tables.Shared {
  name = "bowler"
  fixed = ["team_id"]
}

pub data Bowler is Row { id: BowlerId, team_id: TeamId, name: Text }

// This leaves out the token's hash.
pub fn bowlers() -> sql.Rows<Bowler> { "select id, team_id, name from {Bowlers.rows()}" }
pub fn bowlers_for(_: Secretary) -> sql.Writable<Bowlers, sql.Everyone> { Bowlers.rows() }

pub type SettingsRows {}
SettingsRows is tables.Shared { name = "settings" }

pub fn settings() -> sql.Rows<SettingsRows> { SettingsRows.rows().read_only() }

pub fn settings_for(_: Secretary) -> sql.Writable<SettingsRows, sql.Everyone> {
  SettingsRows.rows()
}

pub type Matches {}
Matches is tables.Shared { name = "match" }

pub fn matches() -> sql.Rows<Matches> { Matches.rows().read_only() }
pub fn matches_for(_: Secretary) -> sql.Writable<Matches, sql.Everyone> { Matches.rows() }
