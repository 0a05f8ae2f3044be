// These write straight to the database, as a faulty route or another program might. Each refusal is
// expected by its rule's name, so that a statement can't pass by failing for another reason.
import fake_net
import json
import sql
import server/test_db
import ./scoring { Frame, Game }

with fake_net.Network = test_db.network(),
  Net = fake_net.FakeNet {},
  test_db.TestDb = test_db.new(Migrations.steps)

// Sends the statements as one transaction. Returns "saved", or the name of the rule that they
// broke, or its message if it has one.
fn write(statements: [sql.Statement]) -> Text { write_each([statements])[0] }

fn write_each(transactions: [List<sql.Statement>]) -> List<Text> {
  test_db.connect(connection => with db.Pool = db.new_pool(), db.Db = connection {
    transactions.map(statements => {
      db.transaction(tx => {
        for statement in statements { tx.execute(statement) }
      }) catch e {
        return match e.cause {
          :constraint(name) | :foreign_key(name) | :duplicate(name) => "{name}"
          else => "{e.detail()}".trim_prefix("it broke the rule ")
        }
      }

      "saved"
    })
  })
}

const nines: List<Frame> = List.filled(10, [9, 0])

// Adds the frames as they're given, whether or not they can be bowled.
fn add_frames(game_id: Int, frames: Str) -> sql.Statement {
  """
    insert into frame
    select {game_id}, number, translate(balls::text, '[]', '\{}')::bigint[]
    from json_array_elements({frames}::text::json) with ordinality as sent (balls, number)
    """
}

data TestGame {
  id: Int,
  sheet_id: Int = 1,
  bowler_id: Int = 10,
  number: Int = 1,
  score: Int? = 90,
  frames: Text = json.encode(nines),
  is_current: Bool = false,
}

fn TestGame.add(self) -> List<sql.Statement> {
  game: sql.Statement = """
    insert into game (id, sheet_id, bowler_id, number, score, is_current)
    values ({@id}, {@sheet_id}, {@bowler_id}, {@number}, {@score}, {@is_current})
    """
  [game, add_frames(@id, @frames)]
}

fn absence(game: TestGame) -> TestGame { TestGame { ..game, score: none, frames: "[]" } }

fn add_sheet(id: Int, match_id: Int, team_id: Int, by: Int) -> List<sql.Statement> {
  [
    "insert into sheet (id, match_id, team_id, submitted_by) values ({id}, {match_id}, {team_id}, {by})",
  ]
}

// Teams 1, 2 and 3 have captains 10, 20 and 30, and bowlers 11, 21 and 31. Teams 1 and 2 meet in
// matches 1 and 2, of two games each. In the first, team 1's sheet 1 is confirmed, with game 1.
fn set_up() {
  expect write([
    "insert into team (id, name) values (1, 'Owls'), (2, 'Foxes'), (3, 'Bears')",
    "insert into bowler (id, team_id, name) select id * 10 + generate_series(0, 1), id, 'Al' from team",
    "update team set captain_id = id * 10",
    "insert into settings values (1, 200, 90)",
    "insert into match values (1, 1, 1, 2, 2, 2), (2, 2, 1, 2, 2, 2)",
  ]) == "saved"
  expect write(add_sheet(1, 1, 1, by: 10) + TestGame { id: 1, is_current: true }.add()) == "saved"
  expect write(["update sheet set status = 'confirmed', answered_by = 20"]) == "saved"
}

// ## Frames and scores

test "a game is saved with all ten of its frames, and no more" {
  set_up()
  for (frames, outcome) in [
    (nines[..0], "score_fits_frames_if_any"),
    (nines[..9], "score_fits_frames_if_any"),
    (nines[..] + nines[..1], "frame_number_check"),
    (nines[..], "saved"),
  ] {
    game = TestGame { id: 2, score: 9 * frames.size, frames: json.encode(frames) }
    expect write(game.add()) == outcome
  }
}

test "a frame is a plain list of pin counts" {
  set_up()
  for balls in ["[]", "[9,null]", "[10,-1]", "[-1,10]", "[11,-2]", "[[9,0]]", "[9,0,0,0]"] {
    for frames in ["[{balls}]", "[{"[9,0],".repeat(9)}{balls}]"] {
      expect write(TestGame { id: 2, frames }.add()) == "frame_can_be_bowled"
    }
  }
}

// Every list of one, two or three balls.
fn all_frames() -> List<Frame> {
  var frames = List<Frame>()
  for first in 0..=10 {
    frames.push([first])
    for second in 0..=10 {
      frames.push([first, second])
      for third in 0..=10 { frames.push([first, second, third]) }
    }
  }

  frames
}

test "the database takes just the frames that the scorer does" {
  set_time_limit(2m)
  set_up()
  at = each(8, 9)
  var games = List<TestGame>(), outcomes = List<Text>()
  for id, frame in all_frames() {
    var frames = nines
    frames[at] = frame
    score: Int? = Game(frames).score() catch _ { none }
    games.push(TestGame { id: id + 2, score: score else 90, frames: json.encode(frames) })
    outcomes.push(if score is none { "frame_can_be_bowled" } else { "saved" })
  }

  for index, outcome in write_each(games.map(game => game.add())) {
    expect (games[index].frames, outcome) == (games[index].frames, outcomes[index])
  }
}

// Strikes and spares are common, so that their bonuses overlap.
type Roll = clear | gutter | some_pins(scoring.Pins)

fn balls_due(so_far: Frame, is_tenth: Bool) -> Int {
  if is_tenth and so_far.sum() >= 10 { 3 } else if so_far == [10] { 1 } else { 2 }
}

fn bowl(rolls: [Roll]) -> List<Frame> {
  var frames = List<Frame>(), next = 0
  for number in 1..=10 {
    var frame: Frame = [], standing = 10
    while frame.size < balls_due(frame, is_tenth: number == 10) {
      down = match rolls[next] {
        :clear => standing
        :gutter => 0
        :some_pins(pins) => min(pins, standing)
      }

      frame.push(down)
      standing = if down == standing { 10 } else { standing - down }
      next += 1
    }

    frames.push(frame)
  }

  frames
}

test "a game is saved with the scorer's score, and with no other" (rolls: [Roll; 21]) {
  set_up()
  frames = bowl(rolls)
  right = Game(frames).score()
  for score in [right - 1, right + 1, 300 - right].filter(
    each => 0 <= each <= 300 and each != right
  ) {
    expect write(TestGame { id: 2, score, frames: json.encode(frames) }.add())
      == "score_fits_frames_if_any"
  }

  expect write(TestGame { id: 2, score: right, frames: json.encode(frames) }.add()) == "saved"
}

test "an absence is saved with no frames, and never gains a score" {
  set_up()
  expect write(absence(TestGame { id: 2 }).add()) == "saved"
  expect write(TestGame { id: 3, score: none }.add()) == "score_fits_frames_if_any"

  // Not even as a correction puts it on the sheet, or takes a game off.
  expect write(TestCorrection { old_game: 1, new_game: 2 }.add()) == "saved"
  approval = [decide(1, "approved"), set_current(1, false), set_current(2, true)]
  for (id, score) in [(1, none), (2, some(90))] {
    expect write(approval[..] + ["update game set score = {score} where id = {id}"])
      == "game_or_absence_changes_by_approval"
  }

  expect write(approval) == "saved"
}

// ## Sheets

test "a sheet is sent by its team's captain, for a match that the team is in" {
  set_up()
  expect write(add_sheet(2, 2, 3, by: 30)) == "captain_submits_for_own_match"
  expect write(add_sheet(2, 2, 2, by: 21)) == "captain_submits_for_own_match"
  expect write(add_sheet(2, 2, 2, by: 20)) == "saved"
}

test "a sheet's games are its own team's, and are among the match's" {
  set_up()
  expect write(TestGame { id: 2, bowler_id: 21 }.add()) == "game_belongs_to_its_team"
  expect write(TestGame { id: 2, number: 3 }.add()) == "game_belongs_to_its_team"
  expect write(TestGame { id: 2, bowler_id: 11, number: 2 }.add()) == "saved"
}

fn move_to(team_id: Int, bowler_id: Int) -> sql.Statement {
  "update bowler set team_id = {team_id} where id = {bowler_id}"
}

fn name_captain(team_id: Int, bowler_id: Int) -> sql.Statement {
  "update team set captain_id = {bowler_id} where id = {team_id}"
}

test "anyone but a captain may move, and is then on the new team's sheets alone" {
  set_up()
  expect write([move_to(2, bowler_id: 10)]) == "team_id_captain_id_fkey"
  expect write([name_captain(1, bowler_id: 11), move_to(2, bowler_id: 10)]) == "saved"

  game = TestGame { id: 2, sheet_id: 2, bowler_id: 10, is_current: true }
  expect write(add_sheet(2, 2, 1, by: 10)) == "captain_submits_for_own_match"
  expect write(add_sheet(2, 2, 1, by: 99)) == "author_is_a_bowler"
  expect write(add_sheet(2, 2, 1, by: 11) + game.add()) == "game_belongs_to_its_team"
  expect write(add_sheet(2, 2, 2, by: 20) + game.add()) == "saved"
}

test "a bowler who has left goes on a new sheet only after one of that team's for that match" {
  set_up()
  game = TestGame { id: 2, sheet_id: 2, bowler_id: 21, is_current: true }
  expect write(add_sheet(2, 2, 2, by: 20) + game.add()) == "saved"
  expect write([move_to(3, bowler_id: 21), "update sheet set status = 'replaced' where id = 2"])
    == "saved"

  again = TestGame { ..game, id: 3, sheet_id: 3, number: 2 }.add()
  expect write(add_sheet(3, 1, 2, by: 20) + again) == "game_belongs_to_its_team"
  expect write(add_sheet(3, 2, 1, by: 10) + again) == "game_belongs_to_its_team"
  expect write(add_sheet(3, 2, 2, by: 20) + again) == "saved"
}

test "a pending sheet can't change after the opposing captain may have read it" {
  set_up()
  sheet = add_sheet(2, 2, 2, by: 20)
  game = TestGame { id: 2, sheet_id: 2, bowler_id: 20, is_current: true }
  expect write(sheet + game.add()) == "saved"

  slipped_in = TestGame { ..game, id: 3, bowler_id: 21 }.add()
  touch: sql.Statement = "update sheet set status = 'pending' where id = 2"
  confirm: sql.Statement = "update sheet set status = 'confirmed', answered_by = 10 where id = 2"
  expect write(slipped_in) == "sheet_is_sent_whole"
  expect write([touch] + slipped_in[..]) == "sheet_is_only_answered"
  expect write(slipped_in[..] + [confirm]) == "game_comes_with_its_sheet"
  expect write(["delete from game where id = 2"]) == "game_goes_with_its_sheet"
  expect write([set_current(2, false)]) == "game_or_absence_changes_by_approval"
  expect write([
    "update sheet set status = 'confirmed', answered_by = 10, match_id = 1 where id = 2",
  ]) == "sheet_is_only_answered"
  expect write([confirm]) == "saved"
}

test "a pending or confirmed sheet can't be erased, by itself or with its match" {
  set_up()
  expect write(add_sheet(2, 2, 2, by: 20)) == "saved"
  for (id, refusal) in [
    (1, "that match has confirmed games"),
    (2, "that match has a pending sheet"),
  ] {
    expect write(["delete from sheet where id = {id}"]) == refusal
    expect write(["delete from match where id = {id}"]) == refusal
  }

  discard: sql.Statement = "update sheet set status = 'replaced' where id = 2"
  expect write([discard, "delete from match where id = 2"]) == "saved"
}

test "an absence is held to the rules of its sheet, as a game is" {
  set_up()
  sheet = add_sheet(2, 2, 2, by: 20)
  missed = absence(TestGame { id: 2, sheet_id: 2, bowler_id: 20, is_current: true })
  expect write(sheet + TestGame { ..missed, bowler_id: 11 }.add()) == "game_belongs_to_its_team"
  expect write(sheet + TestGame { ..missed, number: 3 }.add()) == "game_belongs_to_its_team"
  also_bowled = TestGame { id: 3, sheet_id: 2, bowler_id: 20, is_current: true }
  expect write(sheet + missed.add() + also_bowled.add()) == "one_current_game"
  expect write(sheet + missed.add()) == "saved"

  expect write(TestGame { ..missed, id: 3, bowler_id: 21 }.add()) == "sheet_is_sent_whole"
  expect write(["delete from game where id = 2"]) == "game_goes_with_its_sheet"
  expect write([set_current(2, false)]) == "game_or_absence_changes_by_approval"
}

// ## Corrections

data TestCorrection {
  id: Int = 1,
  sheet_id: Int = 1,
  by: Int = 10,
  bowler_id: Int = 10,
  number: Int = 1,
  old_game: Int? = none,
  new_game: Int? = none,
}

fn TestCorrection.add(self) -> List<sql.Statement> {
  [
    """
      insert into correction
        (id, sheet_id, proposed_by, reason, bowler_id, number, old_game_id, new_game_id)
      values ({@id}, {@sheet_id}, {@by}, 'misread', {@bowler_id}, {@number}, {@old_game}, {@new_game})
      """,
  ]
}

fn decide(id: Int, status: Str) -> sql.Statement {
  "update correction set status = {status} where id = {id}"
}

fn set_current(game_id: Int, is_current: Bool) -> sql.Statement {
  "update game set is_current = {is_current} where id = {game_id}"
}

test "a correction's games are of the sheet, the bowler and the number that it names" {
  set_up()
  expect write(add_sheet(2, 2, 1, by: 10)) == "saved"
  for other in [
    TestGame { id: 2, sheet_id: 2 },
    TestGame { id: 3, bowler_id: 11 },
    TestGame { id: 4, number: 2 },
  ] {
    expect write(other.add()) == "saved"
    expect write(TestCorrection { old_game: other.id }.add()) == "old_game_is_as_named"
    expect write(TestCorrection { old_game: 1, new_game: other.id }.add()) == "new_game_is_as_named"
  }

  expect write(TestGame { id: 5 }.add() + TestCorrection { old_game: 1, new_game: 5 }.add())
    == "saved"
}

test "a correction is asked for by a captain of the match, once the sheet is confirmed" {
  set_up()
  for by in [10, 11, 20, 21, 30] {
    expect write(TestCorrection { id: by, by, old_game: 1 }.add())
      == if by is 10 | 20 { "saved" } else { "captain_corrects_confirmed_sheet" }
  }

  pending = add_sheet(2, 2, 1, by: 10) + TestGame { id: 2, sheet_id: 2, is_current: true }.add()
  expect write(pending) == "saved"
  expect write(TestCorrection { sheet_id: 2, old_game: 2 }.add())
    == "captain_corrects_confirmed_sheet"
}

test "a correction can't be reworded, given another game or erased" {
  set_up()
  games = TestGame { id: 2 }.add() + TestGame { id: 3 }.add()
  expect write(games + TestCorrection { old_game: 1, new_game: 2 }.add()) == "saved"

  expect write(["update correction set new_game_id = 3"]) == "correction_stays_as_asked"
  expect write(["update correction set reason = 'why not'"]) == "correction_stays_as_asked"
  expect write(["update correction set proposed_by = 20"]) == "correction_stays_as_asked"
  expect write([
    "update correction set status = 'approved', new_game_id = null",
    set_current(1, false),
  ]) == "correction_stays_as_asked"
  expect write(["delete from correction"]) == "correction_is_kept"
}

test "a game is swapped exactly when its correction is approved" {
  set_up()
  expect write(TestGame { id: 2 }.add() + TestCorrection { old_game: 1, new_game: 2 }.add())
    == "saved"
  expect write(TestCorrection { id: 2, old_game: 1 }.add()) == "saved"
  swap_games = [set_current(1, false), set_current(2, true)]

  expect write(swap_games) == "game_or_absence_changes_by_approval"
  expect write([decide(1, "rejected")] + swap_games[..]) == "game_or_absence_changes_by_approval"
  expect write([decide(1, "approved")]) == "approval_takes_effect"
  expect write([decide(1, "approved"), set_current(1, false)]) == "approval_takes_effect"
  expect write([decide(1, "approved")] + swap_games[..]) == "saved"

  // It can't be undone, and the other correction is now about a game that's gone.
  expect write([decide(1, "rejected")]) == "correction_is_decided_once"
  expect write([set_current(2, false), set_current(1, true)])
    == "game_or_absence_changes_by_approval"
  expect write([decide(2, "approved")]) == "approval_takes_effect"
}

test "a bowler who has left gets a new game on a sheet that has, or once had, one of theirs" {
  set_up()
  asked = TestGame { id: 2, bowler_id: 11 }
  expect write(asked.add() + TestCorrection { bowler_id: 11, new_game: 2 }.add()) == "saved"
  expect write([move_to(1, bowler_id: 31), name_captain(1, bowler_id: 31)]) == "saved"
  expect write([move_to(3, bowler_id: 10), move_to(3, bowler_id: 11)]) == "saved"

  expect write(TestGame { ..asked, id: 3 }.add()) == "game_belongs_to_its_team"
  expect write(TestGame { id: 3, number: 3 }.add()) == "game_belongs_to_its_team"
  expect write(TestGame { id: 3, number: 2 }.add()) == "saved"

  expect write(TestCorrection { id: 2, by: 31, old_game: 1 }.add()) == "saved"
  expect write([decide(2, "approved"), set_current(1, false)]) == "saved"
  expect write(TestGame { id: 4 }.add()) == "saved"

  first = TestGame { id: 5, sheet_id: 2, is_current: true }
  second = TestGame { ..first, id: 6, number: 2 }
  expect write(add_sheet(2, 2, 1, by: 31) + first.add() + second.add())
    == "game_belongs_to_its_team"
}
