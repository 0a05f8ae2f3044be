// Either captain of a match asks for a correction to one game or absence on a confirmed sheet. It
// changes nothing until the secretary approves it.
import error
import json { Json }
import sql { Row }
import server/db { Page, Tx }
import server/http { Created }
import server/owned
import server/row
import server/row_ids { Id }
import server/verbs { Verbs }
import ./access { Captain, Corrections, Member, Secretary }
import ./eligibility
import ./games { Entry, GameView, Slot }
import ./league { BowlerId, GameCount, GameId, SheetId }
import ./schedule { Match }
import ./scoring { Frame, Score }
import ./sheets { Sheet }

pub fn add_routes(edit router: http.Router<access.Identity>) {
  router.change("POST /sheets/:id/corrections", propose)
  router.read("GET /corrections", list)
  router.query("GET /corrections/:id", show)
  router.change("POST /corrections/:id/approve", approve)
  router.change("POST /corrections/:id/reject", reject)
}

type Status = pending | approved | rejected
Status is Row

// With no old game, it adds one that was left out. With no new game, it strikes the old one off.
// Either may be an absence.
data Correction is Row {
  id: Id<Corrections>,
  sheet_id: SheetId,
  status: Status,
  reason: Text,
  proposed_by: BowlerId,
  bowler_id: BowlerId,
  number: GameCount,
  old_game_id: GameId?,
  new_game_id: GameId?,
}

// The JSON of a game has `score` and `frames`, and that of an absence has `"absent": true`.
data EntryView {
  bowler_id: BowlerId,
  number: GameCount,
  score: Score? = none,
  frames: List<Frame>? = none,
  absent: Bool? = none,
}

EntryView is Json

fn entry_view(edit tx: Tx, id: GameId?) -> EntryView? {
  match try games.find(edit tx, try id) {
    :game(GameView { bowler_id, number, score, frames }) => EntryView {
      bowler_id,
      number,
      score,
      frames,
    }
    :absence(Slot { bowler_id, number }) => EntryView { bowler_id, number, absent: true }
  }
}

data CorrectionView {
  id: Id<Corrections>,
  sheet_id: SheetId,
  status: Status,
  reason: Text,
  proposed_by: BowlerId,
  before: EntryView?,
  after: EntryView?,
}

CorrectionView is Json { writes_null = true }

fn view(edit tx: Tx, correction: Correction) -> CorrectionView {
  Correction { id, sheet_id, status, reason, proposed_by, .. } = correction
  before = entry_view(edit tx, correction.old_game_id)
  after = entry_view(edit tx, correction.new_game_id)
  CorrectionView { id, sheet_id, status, reason, proposed_by, before, after }
}

fn show(_: Member, edit tx: Tx, id: Int) -> CorrectionView {
  view(edit tx, error.found(tx.find<Correction>(access.corrections(), id)))
}

data Summary is Json, Row { id: Int, sheet_id: SheetId, status: Status, reason: Text }
data Filter is http.Query { status: Status? = none }
type Paging = owned.Wanted<200>

fn list(_: Member, filter: Filter, paging: Paging) -> Page<Summary> {
  var rows = access.corrections()
  if filter.status is some(status) { rows = rows.where("status = {status}") }
  db.page<Summary>(rows, "id", paging.page())
}

// ## Asking for one

// This is for each captain, so that neither can use up the other's.
const max_corrections_per_sheet = 200

type Reason = Text where 1 <= it.char_count() <= 500

data NewCorrection is Json {
  bowler_id: BowlerId,
  number: GameCount,
  frames: List<Frame>??,
  absent: Bool??,
  reason: Reason,
}

// What the slot should hold. The frames are checked later, after the refusals that come first.
type Wanted = game(List<Frame>) | absence | struck_off

// Striking off takes a `frames` that's null, so that leaving it out can't do that.
fn NewCorrection.wanted(self) -> Wanted {
  if @absent is some(is_absent) {
    if is_absent != true or @frames is not none {
      fail error.bad_request("absent has to be true, and sent in place of frames")
    }

    return :absence
  }

  frames = error.check_field("frames", @frames, "is needed") else return :struck_off
  :game(frames)
}

fn propose(captain: Captain, edit tx: Tx, id: Int, new: NewCorrection) -> Created<CorrectionView> {
  wanted = new.wanted()
  sheet = error.found(tx.find<Sheet>(access.sheets(), id))
  fixture = row.required(tx.find<Match>(access.matches(), sheet.match_id))
  fixture.check_captain(captain)
  if sheet.status is not :confirmed {
    fail error.conflict("only a confirmed sheet can be corrected", code: "not_confirmed")
  }

  slot = Slot { bowler_id: new.bowler_id, number: new.number }
  slot.check_in(fixture)
  eligibility.check_correction(edit tx, sheet, slot.bowler_id)
  check_quota(edit tx, captain, sheet.id)

  old_game_id = games.current_in(edit tx, sheet.id, slot)
  new_game_id: GameId? = match wanted {
    :game(frames) => save_entry(edit tx, captain, sheet.id, slot, :game(slot.read_game(frames)))
    :absence => save_entry(edit tx, captain, sheet.id, slot, :absence)
    :struck_off if old_game_id is none => {
      fail error.bad_request("that game isn't on the sheet", code: "no_such_game")
    }
    :struck_off => none
  }

  correction = row.required(tx.execute_one<Correction>("""
    insert into {access.own_corrections(captain)}
      (sheet_id, proposed_by, reason, bowler_id, number, old_game_id, new_game_id)
    values ({sheet.id}, {captain.bowler_id}, {new.reason}, {slot.bowler_id}, {slot.number},
      {old_game_id}, {new_game_id})
    returning *
    """))
  Created(view(edit tx, correction))
}

// It isn't on the sheet until the correction is approved.
fn save_entry(
  edit tx: Tx,
  captain: Captain,
  sheet_id: SheetId,
  slot: Slot,
  entry: Entry,
) -> GameId {
  games.save(edit tx, captain, sheet_id, [(slot, entry)], is_current: false)[0]
}

fn check_quota(edit tx: Tx, captain: Captain, sheet_id: SheetId) {
  sent = row.required(tx.one<Int>("""
    select count(*) from {access.corrections()}
    where sheet_id = {sheet_id} and proposed_by = {captain.bowler_id}
    """))
  if sent >= max_corrections_per_sheet {
    fail error.conflict("you've asked for too many corrections to this sheet", code: "over_quota")
  }
}

// ## Deciding

// Swapping the game is all there is to do. Averages, handicaps and results are never stored, so
// each later one is recalculated from the new game when it's next asked for.
fn approve(secretary: Secretary, edit tx: Tx, id: Int) -> CorrectionView {
  correction = decide(secretary, edit tx, id, :approved)
  if is_stale(edit tx, correction) {
    fail error.conflict("that game has been corrected since this was asked for", code: "stale")
  }

  rows = access.games_to_correct(secretary)
  if correction.old_game_id is some(game_id) {
    tx.must_change("update {rows} set is_current = false where id = {game_id}")
  }

  if correction.new_game_id is some(game_id) {
    tx.must_change("update {rows} set is_current = true where id = {game_id}")
  }

  view(edit tx, correction)
}

// Whether its game has been corrected since it was asked for. A game that was added and then struck
// off leaves its slot as empty as it was, but striking it off took a later correction.
fn is_stale(edit tx: Tx, correction: Correction) -> Bool {
  Correction { id, sheet_id, bowler_id, number, old_game_id, .. } = correction
  if games.current_in(edit tx, sheet_id, Slot { bowler_id, number }) != old_game_id { return true }
  row.required(tx.one<Int>("""
    select count(*) from {access.corrections()}
    where sheet_id = {sheet_id} and bowler_id = {bowler_id} and number = {number}
      and status = 'approved' and id > {id}
    """))
    > 0
}

fn reject(secretary: Secretary, edit tx: Tx, id: Int) -> CorrectionView {
  correction = decide(secretary, edit tx, id, :rejected)
  view(edit tx, correction)
}

fn decide(secretary: Secretary, edit tx: Tx, id: Int, status: Status) -> Correction {
  rows = access.corrections_to_decide(secretary)
  correction = error.found(tx.find<Correction>(rows, id))
  if correction.status is not :pending {
    fail error.conflict("that correction has already been decided", code: "not_pending")
  }

  decided = Correction { ..correction, status }
  tx.save(rows, correction, decided)
  decided
}
