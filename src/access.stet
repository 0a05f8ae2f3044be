// Who is calling, and which rows they may reach. Everyone in the league may read its rows. To write
// a table, a statement takes it from a function here, which asks for the caller who may do so.

import keys
import sql
import server/auth
import server/http { Staff }
import server/tables

// ## Callers

// In order of rank, since the library knows a role by its number.
pub type Role = bowler | secretary

pub type Secretary = Staff<Text>

// The secretary's token is a setting.
pub fn sign_in(request: http.SignInRequest, secretary_token: keys.Key) -> auth.SignIn<Text> {
  proof = auth.verify_key("SECRETARY_TOKEN", request.bearer(), secretary_token) catch e {
    return auth.key_unavailable(e)
  }

  auth.by_proof_lookup(proof, _ => :found("secretary", Int(Role.secretary)))
}

// ## Tables

pub type Teams {}
Teams is tables.Shared { name = "team" }

pub fn teams_for(_: Secretary) -> sql.Writable<Teams, sql.Everyone> { Teams.rows() }
