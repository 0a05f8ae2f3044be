// Saves games and their frames, and reads them back. A game's frames and score never change once
// they're saved. A correction has a game of its own, which isn't current until it's approved.
//
// The table holds an absence as a game with no score and no frames. Here it goes in as an `Entry`
// and comes out as a `SavedEntry`, and in both it's a case of its own.
import error
import json { Json }
import sql { Row }
import server/db { Tx }
import ./access { Captain }
import ./league { BowlerId, GameCount, GameId, SheetId }
import ./schedule { Match }
import ./scoring { Frame, Game, Score }

// A place on a sheet: one bowler's first game of the night, or their second, and so on.
pub data Slot { bowler_id: BowlerId, number: GameCount }

pub fn Slot.check_in(self, fixture: Match) {
  if @number > fixture.games_per_bowler {
    fail error.bad_request("this match has no game {@number}", code: "no_such_game")
  }
}

pub fn Slot.read_game(self, frames: [Frame]) -> Game {
  Game(frames) catch mistake {
    bowler = Int(@bowler_id)
    fail match mistake {
      :not_ten_frames => error.bad_request(
        "bowler {bowler}'s game {@number} doesn't have ten frames",
        code: "impossible_game",
      )
      :impossible_frame(frame) => error.bad_request(
        "frame {frame} of bowler {bowler}'s game {@number} can't be bowled",
        code: "impossible_game",
      )
    }
  }
}

// What fills a slot.
pub type Entry = game(Game) | absence

fn Entry.score(self) -> Int? {
  match self {
    :game(game) => game.score()
    :absence => none
  }
}

// ## Saving

data FrameRow is Row { game_id: GameId, number: Int, balls: Frame }

data SavedGame is Row { id: GameId, bowler_id: BowlerId, number: GameCount }

// Returns the entries' ids, in their order. Each needs a slot of its own. The database's rules cost
// something for each statement, so this sends two, however many there are.
pub fn save(
  edit tx: Tx,
  captain: Captain,
  sheet_id: SheetId,
  entries: [(Slot, Entry)],
  is_current: Bool,
) -> List<GameId> {
  bowler_ids = entries.map(((slot, _)) => Int(slot.bowler_id))
  numbers: List<Int> = entries.map(((slot, _)) => slot.number)
  scores = entries.map(((_, entry)) => entry.score())
  saved = tx.execute_all<SavedGame>("""
    insert into {access.games_for(captain)} (sheet_id, bowler_id, number, score, is_current)
    select {sheet_id}, sent.bowler_id, sent.number, sent.score, {is_current}
    from unnest({bowler_ids}::bigint[], {numbers}::bigint[], {scores}::bigint[])
      as sent (bowler_id, number, score)
    returning id, bowler_id, number
    """)

  by_slot = Map.of(saved, one => (Slot { bowler_id: one.bowler_id, number: one.number }, one.id))
  var ids = List<GameId>(), frames = List<FrameRow>()
  for (slot, entry) in entries {
    game_id = by_slot.get(slot) else panic("each game was just saved")
    ids.push(game_id)
    :game(game) = entry else continue
    for at, balls in game.frames { frames.push(FrameRow { game_id, number: at + 1, balls }) }
  }

  _ = tx.insert_all(access.frames_for(captain), frames)
  ids
}

// ## Reading

pub data GameView { bowler_id: BowlerId, number: GameCount, score: Score, frames: List<Frame> }
pub GameView is Json

pub type SavedEntry = game(GameView) | absence(Slot)

data GameRow is Row { id: GameId, bowler_id: BowlerId, number: GameCount, score: Score? }

pub data Contents { games: List<GameView> = [], absences: List<Slot> = [] }

pub fn on_sheet(edit tx: Tx, sheet_id: SheetId) -> Contents {
  rows = tx.all<GameRow>("""
    select * from {access.games()} where sheet_id = {sheet_id} and is_current
    order by bowler_id, number
    """)

  frames = frames_of(edit tx, rows)
  var contents = Contents {}
  for row in rows {
    match row.entry(frames) {
      :game(game) => contents.games.push(game)
      :absence(slot) => contents.absences.push(slot)
    }
  }

  contents
}

pub fn current_in(edit tx: Tx, sheet_id: SheetId, slot: Slot) -> GameId? {
  tx.one<GameId>("""
    select id from {access.games()}
    where sheet_id = {sheet_id} and bowler_id = {slot.bowler_id} and number = {slot.number}
      and is_current
    """)
}

pub fn find(edit tx: Tx, id: GameId) -> SavedEntry? {
  row = try tx.find<GameRow>(access.games(), id)
  row.entry(frames_of(edit tx, [row]))
}

// Absences have no frames to ask for.
fn frames_of(edit tx: Tx, rows: [GameRow]) -> List<FrameRow> {
  ids = rows.filter(row => row.score is not none).map(row => Int(row.id))
  if ids.is_empty() { return [] }
  tx.all<FrameRow>("""
    select * from {access.frames()} where game_id = any({ids}) order by game_id, number
    """)
}

// `frames` may have those of other games too.
fn GameRow.entry(self, frames: [FrameRow]) -> SavedEntry {
  GameRow { id, bowler_id, number, .. } = self
  score = @score else return :absence(Slot { bowler_id, number })
  own = frames.filter(frame => frame.game_id == id).map(frame => frame.balls)
  :game(GameView { bowler_id, number, score, frames: own })
}
