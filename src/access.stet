// Who is calling, and which rows they may reach. Everyone in the league may read its rows. To write
// a table, a statement takes it from a function here, which asks for the caller who may do so.

import error
import keys
import sql { Row }
import server/auth
import server/db { Tx }
import server/http { SignedIn, Staff }
import server/row
import server/row_ids
import server/tables
import server/verbs
import ./league { BowlerId, TeamId }

// ## Callers

// In order of rank, since the library knows a role by its number.
pub type Role = bowler | secretary

// Whose token a request had when its headers arrived.
pub type Identity = secretary | bowler(id: Int, token_hash: [u8; 32])

fn Identity.account(self) -> Text {
  match self {
    :secretary => "secretary"
    :bowler(id, _) => "{id}"
  }
}

pub type Secretary = Staff<Identity>

data TokenOwner is Row { id: Int }

// The secretary's token is a setting. A bowler's is stored, as its hash.
pub fn sign_in(request: http.SignInRequest, secretary_token: keys.Key) -> auth.SignIn<Identity> {
  proof = auth.verify_key("SECRETARY_TOKEN", request.bearer(), secretary_token) catch e {
    return auth.key_unavailable(e)
  }

  if proof is not none {
    return auth.by_proof_lookup_with_id(
      proof,
      _ => :found(Identity.secretary, Int(Role.secretary)),
      who => who.account(),
    )
  }

  auth.by_hash_with_id(
    request.bearer(),
    hash => {
      owner = Bowlers.whole().find_by_token<TokenOwner>("token_hash", hash) else return :unknown
      :found(Identity.bowler(owner.id, hash), Int(Role.bowler))
    },
    who => who.account(),
  )
}

// A bowler's token can end between sign-in and the handler, as while a body is still arriving. So
// each caller below looks at it again.
fn token_has_ended() -> error.Error { error.new(401, "that token has ended") }

// Anyone in the league, who may read.
pub check Member { identity: Identity }

pub Member is verbs.Caller<Identity> {
  checks = ["current token"]
  may_write = false
  fn admit(take by: SignedIn<Identity>, _given: (), edit tx: Tx) -> Member {
    member = Member { identity: by.id }
    member.check_token(edit tx)
    member
  }
}

// A handler that waits before it reads has to call this again.
pub fn Member.check_token(self, edit tx: Tx) {
  if @identity is :bowler(_, hash) {
    _ = tx.one<Int>("select id from {Bowlers.rows()} where token_hash = {hash}")
      else fail token_has_ended()
  }
}

// Whoever is a team's captain in this transaction, so a former one loses the right at once.
// A captain's changes take turns on their own row. If they overlapped, the shared locks of their
// foreign keys could keep the secretary from ever replacing the token in it.
pub check Captain { pub bowler_id: BowlerId, pub team_id: TeamId }

pub Captain is verbs.Caller<Identity> {
  checks = ["current token", "captain"]
  fn admit(take by: SignedIn<Identity>, _given: (), edit tx: Tx) -> Captain {
    :bowler(_, hash) = by.id else fail error.forbidden("only a captain may do that")
    lock = row_lock(edit tx)
    bowler_id = tx.one<BowlerId>("select id from {Bowlers.rows()} where token_hash = {hash} {lock}")
      else fail token_has_ended()
    team_id = tx.one<TeamId>("select id from {Teams.rows()} where captain_id = {bowler_id}")
      else fail error.forbidden("only a captain may do that")
    Captain { bowler_id, team_id }
  }
}

type RowLock {}

// Before it refuses a body that's too large, the library admits the caller in a snapshot. That
// saves nothing, so it needs no lock, and asking for one there is an error.
fn row_lock(edit tx: Tx) -> sql.Fragment<RowLock> {
  is_snapshot = row.required(tx.one<Bool>("select current_setting('transaction_read_only')::bool"))
  if is_snapshot { "" } else { "for no key update" }
}

// ## Tables

pub type Teams {}
Teams is tables.Shared { name = "team" }

pub fn teams() -> sql.Rows<Teams> { Teams.rows().read_only() }
pub fn teams_for(_: Secretary) -> sql.Writable<Teams, sql.Everyone> { Teams.rows() }

pub type Bowlers {}
Bowlers is tables.Shared { name = "bowler" }

// `team_id` is their present team. A game is for the team of its sheet, which may be another.
pub data Bowler is Row { id: BowlerId, team_id: TeamId, name: Text }

// This leaves out the token's hash.
pub fn bowlers() -> sql.Rows<Bowler> { "select id, team_id, name from {Bowlers.rows()}" }
pub fn bowlers_for(_: Secretary) -> sql.Writable<Bowlers, sql.Everyone> { Bowlers.rows() }

pub type SettingsRows {}
SettingsRows is tables.Shared { name = "settings" }

pub fn settings() -> sql.Rows<SettingsRows> { SettingsRows.rows().read_only() }

pub fn settings_for(_: Secretary) -> sql.Writable<SettingsRows, sql.Everyone> {
  SettingsRows.rows()
}

pub type Matches {}
Matches is tables.Shared { name = "match" }

pub fn matches() -> sql.Rows<Matches> { Matches.rows().read_only() }
pub fn matches_for(_: Secretary) -> sql.Writable<Matches, sql.Everyone> { Matches.rows() }

pub type Sheets {}

Sheets is tables.Shared {
  name = "sheet"
  fixed = ["match_id", "team_id", "submitted_by"]
}

pub fn sheets() -> sql.Rows<Sheets> { Sheets.rows().read_only() }

pub fn own_sheets(captain: Captain) -> sql.Writable<Sheets, sql.Everyone> {
  Sheets.rows().restrict_to("team_id = {captain.team_id}")
}

pub fn sheets_to_discard(_: Secretary) -> sql.Writable<Sheets, sql.Everyone> {
  Sheets.rows().where("status = 'pending'")
}

// The sheets of the other team in each of the captain's matches.
pub fn opposing_sheets(captain: Captain) -> sql.Writable<Sheets, sql.Everyone> {
  Sheets.rows().where("""
    team_id <> {captain.team_id} and exists (
      select 1 from {Matches.rows()}
      where match.id = sheet.match_id and {captain.team_id} in (match.home_id, match.away_id))
    """)
}

pub type Games {}

Games is tables.Shared {
  name = "game"
  fixed = ["sheet_id", "bowler_id", "number", "score"]
}

pub fn games() -> sql.Rows<Games> { Games.rows().read_only() }
pub fn games_for(_: Captain) -> sql.Writable<Games, sql.Everyone> { Games.rows() }

pub fn games_to_correct(_: Secretary) -> sql.Writable<Games, sql.Everyone> { Games.rows() }

pub type Frames {}
Frames is tables.Shared { name = "frame" }

pub fn frames() -> sql.Rows<Frames> { Frames.rows().read_only() }
pub fn frames_for(_: Captain) -> sql.Writable<Frames, sql.Everyone> { Frames.rows() }

pub type Corrections {}
Corrections is tables.Shared { name = "correction" }

pub Corrections is row_ids.Table {
  Key = Int
  fn column() -> row_ids.Column { Corrections.whole().ids_in("id") }
}

pub fn corrections() -> sql.Rows<Corrections> { Corrections.rows().read_only() }

// A captain can only leave a correction pending.
pub fn own_corrections(captain: Captain) -> sql.Writable<Corrections, sql.Everyone> {
  Corrections.rows().restrict_to("proposed_by = {captain.bowler_id} and status = 'pending'")
}

pub fn corrections_to_decide(_: Secretary) -> sql.Writable<Corrections, sql.Everyone> {
  Corrections.rows()
}
