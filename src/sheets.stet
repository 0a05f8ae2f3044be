// A captain submits the team's games and absences for a match, together, as a sheet. They count
// once the opposing captain has confirmed it.
import error
import format
import json { Json }
import sql { Row }
import server/db { Tx }
import server/http { Created }
import server/row
import server/verbs { Verbs }
import ./access { Captain, Member }
import ./eligibility
import ./games { Entry, GameView, Slot }
import ./league { BowlerId, GameCount, MatchId, SheetId, TeamId }
import ./schedule { Match }
import ./scoring { Frame }

pub fn add_routes(edit router: http.Router<access.Identity>) {
  router.change("POST /matches/:id/sheets", submit)
  router.query("GET /sheets/:id", show)
  router.change("POST /sheets/:id/confirm", confirm)
  router.change("POST /sheets/:id/dispute", dispute)
}

// A pending sheet is `replaced` when its team sends another. `cancel_match` also marks one that way
// to discard it, though nothing replaces it, and erases it in the same transaction.
pub type Status = pending | replaced | confirmed | disputed
pub Status is Row

pub data Sheet {
  id: SheetId,
  match_id: MatchId,
  team_id: TeamId,
  status: Status,
  submitted_by: BowlerId,
  answered_by: BowlerId?,
}

pub Sheet is Json { writes_null = true }
pub Sheet is Row

data SheetView is Json { sheet: format.Flat<Sheet>, games: List<GameView>, absences: List<Slot> }

fn show(_: Member, edit tx: Tx, id: Int) -> SheetView {
  view(edit tx, error.found(tx.find<Sheet>(access.sheets(), id)))
}

fn view(edit tx: Tx, sheet: Sheet) -> SheetView {
  contents = games.on_sheet(edit tx, sheet.id)
  SheetView { sheet: format.Flat(sheet), games: contents.games, absences: contents.absences }
}

// ## Submitting

// This is for each captain, so that one can't leave the next with no way to finish the match.
const max_sheets_per_match = 100

data NewGame { bowler_id: BowlerId, number: GameCount, frames: List<Frame> }
data NewSheet is Json { games: List<NewGame>, absences: List<Slot> = [] }

fn NewGame.slot(self) -> Slot { Slot { bowler_id: @bowler_id, number: @number } }

// A sheet is never edited. A second one replaces the first under a new id, so that the id always
// stands for the games that the opposing captain read.
fn submit(captain: Captain, edit tx: Tx, id: Int, new: NewSheet) -> Created<SheetView> {
  fixture = error.found(tx.find<Match>(access.matches(), id))
  fixture.check_captain(captain)
  check_lineup(edit tx, fixture, captain.team_id, new.games.map(game => game.slot()) + new.absences)
  bowled = new.games.map(game => (game.slot(), Entry.game(game.slot().read_game(game.frames))))
  missed = new.absences.map(slot => (slot, Entry.absence))

  sheet = start_sheet(edit tx, captain, fixture.id)
  _ = games.save(edit tx, captain, sheet.id, bowled + missed, is_current: true)
  Created(view(edit tx, sheet))
}

// The database checks how many bowlers each game has, counting the absent ones.
fn check_lineup(edit tx: Tx, fixture: Match, team_id: TeamId, slots: [Slot]) {
  for slot in slots { slot.check_in(fixture) }
  if Set.of(slots).size != slots.size {
    fail error.bad_request("a bowler has the same game twice", code: "repeated_game")
  }

  eligibility.check_sheet(edit tx, fixture.id, team_id, slots.map(slot => slot.bowler_id))
}

fn start_sheet(edit tx: Tx, captain: Captain, match_id: MatchId) -> Sheet {
  own = access.own_sheets(captain)
  earlier = tx.all<Sheet>("select * from {own} where match_id = {match_id}")
  if earlier.any(sheet => sheet.status is :confirmed) {
    fail error.conflict("your games are confirmed, so ask for a correction", code: "confirmed")
  }

  if earlier.count(sheet => sheet.submitted_by == captain.bowler_id) >= max_sheets_per_match {
    fail error.conflict("you've sent too many sheets for this match", code: "over_quota")
  }

  tx.execute(
    "update {own} set status = 'replaced' where match_id = {match_id} and status = 'pending'"
  )
  row.required(tx.execute_one<Sheet>("""
    insert into {own} (match_id, team_id, submitted_by)
    values ({match_id}, {captain.team_id}, {captain.bowler_id})
    returning *
    """))
}

// ## Confirming

fn confirm(captain: Captain, edit tx: Tx, id: Int) -> SheetView {
  answer(edit tx, captain, id, :confirmed)
}

// The games don't count, and their captain may submit another sheet.
fn dispute(captain: Captain, edit tx: Tx, id: Int) -> SheetView {
  answer(edit tx, captain, id, :disputed)
}

fn answer(edit tx: Tx, captain: Captain, id: Int, status: Status) -> SheetView {
  sheet = error.found(tx.find<Sheet>(access.sheets(), id))
  opposing = access.opposing_sheets(captain)
  if tx.find<Sheet>(opposing, id) is none {
    fail error.forbidden("only the opposing captain may answer a sheet", code: "not_opponent")
  }

  // Its author may have moved since, and been named the opposing captain.
  if status is :confirmed and sheet.submitted_by == captain.bowler_id {
    fail error.forbidden("you can't confirm a sheet that you sent", code: "not_opponent")
  }

  if sheet.status is not :pending {
    fail error.conflict("that sheet is no longer pending", code: "not_pending")
  }

  answered = Sheet { ..sheet, status, answered_by: captain.bowler_id }
  tx.save(opposing, sheet, answered)
  view(edit tx, answered)
}
