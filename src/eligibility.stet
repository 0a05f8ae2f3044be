// Whom a team may name for a match, on a new sheet or in a correction. The database's rule
// `game_belongs_to_its_team` backs this up.
import server/db { Tx }
import server/row
import ./access
import ./league { BowlerId, MatchId, SheetId, TeamId }
import ./sheets { Sheet }
import ./teams

// A new sheet may name the team's present bowlers, and anyone on its pending, disputed or replaced
// sheets for the match. So a move can't cost it games that it has already sent.
pub fn check_sheet(edit tx: Tx, match_id: MatchId, team_id: TeamId, bowler_ids: [BowlerId]) {
  allowed = on_unconfirmed_sheets(edit tx, match_id, team_id) + teams.bowler_ids(edit tx, team_id)
  if bowler_ids.first_where(id => not allowed.has(id)) is some(stranger) {
    fail teams.not_on_team(stranger)
  }
}

// A correction may name all of those, and anyone who is or once was on the confirmed sheet that it
// corrects. So a game can be put right after its bowler has left.
pub fn check_correction(edit tx: Tx, sheet: Sheet, bowler_id: BowlerId) {
  if has_been_on(edit tx, sheet.id, bowler_id) { return }
  check_sheet(edit tx, sheet.match_id, sheet.team_id, [bowler_id])
}

// A confirmed sheet is left out because it's never sent again, only corrected. A new sheet after
// one is refused either way, but with `not_on_team` in place of `confirmed` if it names a bowler
// who has left and was on no other.
fn on_unconfirmed_sheets(edit tx: Tx, match_id: MatchId, team_id: TeamId) -> List<BowlerId> {
  tx.all<BowlerId>("""
    select distinct game.bowler_id
    from {access.sheets()} join {access.games()} on game.sheet_id = sheet.id
    where sheet.match_id = {match_id} and sheet.team_id = {team_id}
      and sheet.status <> 'confirmed' and game.is_current
    """)
}

// Whether the sheet has, or once had, a game or absence of the bowler's. One leaves a sheet only by
// an approved correction. The new game of a pending or rejected correction was never on it.
fn has_been_on(edit tx: Tx, sheet_id: SheetId, bowler_id: BowlerId) -> Bool {
  row.required(tx.one<Bool>("""
    select exists (
      select 1 from {access.games()}
      where game.sheet_id = {sheet_id} and game.bowler_id = {bowler_id}
        and (game.is_current or exists (
          select 1 from {access.corrections()}
          where correction.old_game_id = game.id and correction.status = 'approved')))
    """))
}
