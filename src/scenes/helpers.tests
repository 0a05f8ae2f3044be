// What the scenes share, to set up a league, send each request and read the reports.
import json
import sql
import tasks
import server/db
import server/scenarios { Reply, TestClient, as_user }
import server/test_db
import ../main { secretary_token }

// ## People and teams

pub fn with_token(name: Str, token: Str) -> TestClient {
  as_user(name).with_header("authorization", "Bearer {token}")
}

pub fn secretary() -> TestClient { with_token("secretary", secretary_token) }

pub fn named(name: Str) -> Text { json.object().put("name", name).finish() }

pub data Person { id: Int, client: TestClient }
pub data TestTeam { id: Int, captain: Person, mate: Person }

pub fn issue_token(bowler_id: Int) -> Reply { secretary().post("/bowlers/{bowler_id}/token", "") }

pub fn sign_in(id: Int, name: Str) -> Person {
  Person { id, client: with_token(name, issue_token(id).text_at("token")) }
}

pub fn add_bowler(team_id: Int, name: Str) -> Person {
  sign_in(secretary().post("/teams/{team_id}/bowlers", named(name)).int_at("id"), name)
}

pub fn name_captain(team_id: Int, bowler: Person) -> Reply {
  secretary().put("/teams/{team_id}/captain", json.object().put("bowler_id", bowler.id).finish())
}

pub fn move_to(team_id: Int, bowler: Person) -> Reply {
  secretary().put("/bowlers/{bowler.id}/team", json.object().put("team_id", team_id).finish())
}

pub fn add_team(name: Str) -> TestTeam {
  id = secretary().post("/teams", named(name)).int_at("id")
  (captain, mate) = (add_bowler(id, "{name} captain"), add_bowler(id, "{name} mate"))
  expect name_captain(id, captain).status() == 204
  TestTeam { id, captain, mate }
}

// Its only bowler is both its captain and its `mate`.
pub fn add_team_of_one(name: Str, bowler: Str) -> TestTeam {
  id = secretary().post("/teams", named(name)).int_at("id")
  captain = add_bowler(id, bowler)
  expect name_captain(id, captain).status() == 204
  TestTeam { id, captain, mate: captain }
}

// ## Settings and matches

pub fn put_settings(from_week: Int, base: Int, percent: Int) -> Reply {
  body = json.object().put("base", base).put("percent", percent).finish()
  secretary().put("/settings/{from_week}", body)
}

// A body of settings at 90 percent of 200, to which a test adds the numbers for missing bowlers.
pub fn usual_handicaps() -> json.Writer { json.object().put("base", 200).put("percent", 90) }

pub fn put_absence_settings(
  from_week: Int,
  penalty: Int,
  vacancy_score: Int,
  min_bowlers: Int,
) -> Reply {
  body = usual_handicaps().put("absent_penalty", penalty).put("vacancy_score", vacancy_score)
  secretary().put("/settings/{from_week}", body.put("min_bowlers", min_bowlers).finish())
}

pub fn add_match(
  week: Int,
  home: TestTeam,
  away: TestTeam,
  places: Int = 2,
  games: Int = 2,
) -> Reply {
  body = json.object().put("week", week).put("home_id", home.id).put("away_id", away.id)
  secretary()
    .post("/matches", body.put("bowlers_per_team", places).put("games_per_bowler", games).finish())
}

// Two teams, who meet in the first week that has settings, with handicaps at 90 percent of 200.
pub fn first_match(week: Int = 1, games: Int = 2) -> (TestTeam, TestTeam, Int) {
  (owls, foxes) = (add_team("Owls"), add_team("Foxes"))
  expect put_settings(week, 200, 90).status() == 204
  (owls, foxes, add_match(week, owls, foxes, games: games).int_at("id"))
}

// ## Sheets

// The frames of four games, whose scores are in their names.
pub const game_90: Str = `[[9,0],[9,0],[9,0],[9,0],[9,0],[9,0],[9,0],[9,0],[9,0],[9,0]]`
pub const game_150: Str = `[[5,5],[5,5],[5,5],[5,5],[5,5],[5,5],[5,5],[5,5],[5,5],[5,5,5]]`
pub const game_167: Str = `[[10],[7,3],[9,0],[10],[0,8],[8,2],[0,6],[10],[10],[10,8,1]]`
pub const game_300: Str = `[[10],[10],[10],[10],[10],[10],[10],[10],[10],[10,10,10]]`

// The frames of a game with that score. Any that isn't listed here is some strikes, a frame of
// gutter balls, and then open frames for the rest, which can't make every score.
pub fn frames_for(score: Int) -> Text {
  match score {
    90 => return game_90
    150 => return game_150
    167 => return game_167
    200 => return "[{"[10],[5,5],".repeat(4)}[10],[5,5,10]]"
    300 => return game_300
    else => {}
  }

  var frames: List<List<Int>> = List.filled(score / 30 + 1, [10]), rest = score % 30
  frames.push([0, 0])
  while frames.size < 10 {
    frames.push([min(rest, 9), 0])
    rest -= min(rest, 9)
  }

  json.encode(frames)
}

pub fn game(bowler: Person, number: Int, frames: Str) -> Text {
  "\{\"bowler_id\":{bowler.id},\"number\":{number},\"frames\":{frames}}"
}

pub fn absence(bowler: Person, number: Int) -> Text {
  json.object().put("bowler_id", bowler.id).put("number", number).finish()
}

pub fn submit(by: Person, match_id: Int, entries: List<Text>, absences: List<Text> = []) -> Reply {
  missed = if absences.is_empty() { "" } else { ",\"absences\":[{absences.join(",")}]" }
  by.client.post("/matches/{match_id}/sheets", "\{\"games\":[{entries.join(",")}]{missed}}")
}

pub fn confirm(by: Person, sheet_id: Int) -> Reply {
  by.client.post("/sheets/{sheet_id}/confirm", "")
}

pub fn dispute(by: Person, sheet_id: Int) -> Reply {
  by.client.post("/sheets/{sheet_id}/dispute", "")
}

// The team sends a sheet, and its opponents confirm it. Each bowler has their scores from game 1
// on, with a none for an absence. Returns the sheet's id.
pub fn bowl_night(
  match_id: Int,
  team: TestTeam,
  opponents: TestTeam,
  night: [(Person, List<Int?>)],
) -> Int {
  var games = List<Text>(), absences = List<Text>()
  for (bowler, scores) in night {
    for at, score in scores {
      if score is some(pins) {
        games.push(game(bowler, at + 1, frames_for(pins)))
      } else {
        absences.push(absence(bowler, at + 1))
      }
    }
  }

  id = submit(team.captain, match_id, games, absences).int_at("id")
  expect confirm(opponents.captain, id).status() == 200
  id
}

// The same, for a night on which just the team's captain bowls, for one game.
pub fn bowl(match_id: Int, team: TestTeam, opponents: TestTeam, score: Int) -> Int {
  bowl_night(match_id, team, opponents, [(team.captain, [score])])
}

// ## Corrections

// `frames` is "null" to strike the game off.
pub fn propose(
  by: Person,
  sheet_id: Int,
  bowler: Person,
  number: Int,
  frames: Str,
  reason: Str = "misread",
) -> Reply {
  body = game(bowler, number, frames).replace("}", ",\"reason\":{json.quote(reason)}}")
  by.client.post("/sheets/{sheet_id}/corrections", body)
}

pub fn propose_absence(by: Person, sheet_id: Int, bowler: Person, number: Int) -> Reply {
  body = absence(bowler, number).replace("}", `,"absent":true,"reason":"was ill"}`)
  by.client.post("/sheets/{sheet_id}/corrections", body)
}

pub fn approve(id: Int) -> Reply { secretary().post("/corrections/{id}/approve", "") }

pub fn reject(id: Int) -> Reply { secretary().post("/corrections/{id}/reject", "") }

// `sheet_id` is that of the Owls' sheet.
pub data Played { owls: TestTeam, foxes: TestTeam, cats: TestTeam, match_id: Int, sheet_id: Int }

// In week 2 the Owls bowl 150 and 90, and the Foxes 150 each. Then the Owls' mate joins the Cats.
pub fn play_and_move() -> Played {
  (owls, foxes, match_id) = first_match(week: 2, games: 1)
  cats = add_team_of_one("Cats", "Cy")
  sheet_id = bowl_night(match_id, owls, foxes, [(owls.captain, [150]), (owls.mate, [90])])
  _ = bowl_night(match_id, foxes, owls, [(foxes.captain, [150]), (foxes.mate, [150])])
  expect move_to(cats.id, owls.mate).status() == 204
  Played { owls, foxes, cats, match_id, sheet_id }
}

// The same, and then that bowler's 90 is corrected to 300, so that the Owls win.
pub fn play_move_and_correct() -> Played {
  played = play_and_move()
  asked = propose(played.owls.captain, played.sheet_id, played.owls.mate, 1, game_300)
  expect approve(asked.int_at("id")).status() == 200
  played
}

// ## Reading what the server shows

// The winner, and the home and away totals.
pub fn outcome(match_id: Int) -> (Text, Int, Int) {
  shown = secretary().get("/matches/{match_id}")
  (
    shown.text_at("result.winner"),
    shown.int_at("result.home.total"),
    shown.int_at("result.away.total"),
  )
}

// Each row has a team's rank, its name, its wins, ties and losses, its points and its total.
pub fn table_as_of(week: Int) -> List<Text> {
  shown = secretary().get("/standings?week={week}")
  List.filled_by(shown.int_at("teams.size"), at => {
    [rank, wins, ties, losses, points, total] = [
      "rank", "wins", "ties", "losses", "points", "total",
    ].map(field => shown.int_at("teams.{at}.{field}")) else panic("six fields were read")
    "{rank}. {shown.text_at("teams.{at}.name")} {wins}-{ties}-{losses}, {points} points, {total}"
  })
}

// The values of some fields of the object at `at` in a reply, with spaces between them.
pub fn fields(path: Str, at: Str, names: Str) -> Text {
  shown = secretary().get(path)
  names.words().map(name => shown.json_at("{at}.{name}")).join(" ")
}

// One field of each item on a page, as JSON.
pub fn column(page: Reply, name: Str) -> List<Text> {
  List.filled_by(page.int_at("items.size"), at => page.json_at("items.{at}.{name}"))
}

// The names of each team's bowlers.
pub fn rosters() -> List<Text> {
  shown = secretary().get("/teams")
  List.filled_by(shown.int_at("teams.size"), team => {
    size = shown.int_at("teams.{team}.bowlers.size")
    List.filled_by(size, at => shown.text_at("teams.{team}.bowlers.{at}.name")).join(", ")
  })
}

// Some fields of each of a bowler's rows in the standings, after its team's name, sorted.
pub fn rows_of(bowler: Person, week: Int, names: Str) -> List<Text> {
  path = "/standings?week={week}"
  shown = secretary().get(path)
  var rows = List<Text>()
  for team in 0..shown.int_at("teams.size") {
    for at in 0..shown.int_at("teams.{team}.bowlers.size") {
      row = "teams.{team}.bowlers.{at}"
      if shown.int_at("{row}.bowler_id") != bowler.id { continue }
      rows.push("{shown.text_at("teams.{team}.name")} {fields(path, row, names)}")
    }
  }

  rows.sorted()
}

// ## Races and faulty routes

// Runs the two at once, and returns their results in that order. A test that calls this is run many
// times, with the server's work on them in other orders.
pub fn race<R>(first: concurrent fn() -> R, second: concurrent fn() -> R) -> List<R> {
  simulate(only: [], () => tasks.map_index(2, i => if i == 0 { first() } else { second() }))
}

// Sends a statement straight to the database, as a faulty route might.
pub fn database_accepts(statement: sql.Statement) -> Bool {
  with db.Pool = db.new_pool(), db.Db = test_db.of_scene() {
    db.transaction(tx => tx.must_change(statement)) catch _ { return false }
  }

  true
}
