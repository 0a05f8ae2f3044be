// These tests run the real server beside an empty database, on a simulated network and clock.
import json
import keys { FakeKeys }
import tasks
import server/db { Schema }
import server/scenarios { Reply, TestClient, anonymous, as_user }
import server/test_db

with scenarios

const secretary_token: Str = "the secretary's token for tests"

// The test database accepts any client, so its password is empty.
with Keys, KeyChecks =
  FakeKeys.with_keys([("DATABASE_URL", "".bytes), ("SECRETARY_TOKEN", secretary_token.bytes)])

fn with_server(scene: fn()) { test_db.run(main, database.Migrations.steps, scene) }

fn with_token(name: Str, token: Str) -> TestClient {
  as_user(name).with_header("authorization", "Bearer {token}")
}

fn secretary() -> TestClient { with_token("secretary", secretary_token) }

fn named(name: Str) -> Text { json.object().put("name", name).finish() }

data Person { id: Int, client: TestClient }
data TestTeam { id: Int, captain: Person, mate: Person }

fn add_bowler(team_id: Int, name: Str) -> Person {
  id = secretary().post("/teams/{team_id}/bowlers", named(name)).int_at("id")
  token = secretary().post("/bowlers/{id}/token", "").text_at("token")
  Person { id, client: with_token(name, token) }
}

fn name_captain(team_id: Int, bowler: Person) -> Reply {
  secretary().put("/teams/{team_id}/captain", json.object().put("bowler_id", bowler.id).finish())
}

fn add_team(name: Str) -> TestTeam {
  id = secretary().post("/teams", named(name)).int_at("id")
  (captain, mate) = (add_bowler(id, "{name} captain"), add_bowler(id, "{name} mate"))
  expect name_captain(id, captain).status() == 204
  TestTeam { id, captain, mate }
}

fn put_settings(from_week: Int, base: Int, percent: Int) -> Reply {
  body = json.object().put("base", base).put("percent", percent).finish()
  secretary().put("/settings/{from_week}", body)
}

// Each match is for two bowlers a side, with two games each.
fn add_match(week: Int, home: TestTeam, away: TestTeam) -> Reply {
  body = json.object().put("week", week).put("home_id", home.id).put("away_id", away.id)
  secretary().post("/matches", body.put("bowlers_per_team", 2).put("games_per_bowler", 2).finish())
}

// ## Teams

test "the secretary adds teams, each with a name of its own" {
  with_server(() => {
    expect anonymous().post("/teams", named("Owls")).status() == 401
    expect with_token("stranger", "a guess").post("/teams", named("Owls")).status() == 401
    expect secretary().post("/teams", named("Owls")).status() == 201
    expect secretary().post("/teams", named("Owls")).text_at("code") == "name_taken"
    expect secretary().post("/teams", named(" ")).status() == 400
  })
}

test "a team's captain is one of its own bowlers" {
  with_server(() => {
    (owls, foxes) = (add_team("Owls"), add_team("Foxes"))
    expect name_captain(owls.id, foxes.mate).text_at("code") == "not_on_team"
    expect name_captain(99, foxes.mate).status() == 404
    expect secretary().post("/teams/99/bowlers", named("Ann")).status() == 404

    listed = foxes.mate.client.get("/teams")
    expect listed.int_at("teams.0.captain_id") == owls.captain.id
    expect listed.text_at("teams.0.bowlers.1.name") == "Owls mate"
  })
}

test "only the secretary hands out tokens, and a new token ends the last one" {
  with_server(() => {
    owls = add_team("Owls")
    expect owls.captain.client.post("/bowlers/{owls.mate.id}/token", "").status() == 403
    expect owls.mate.client.get("/teams").status() == 200
    expect secretary().post("/bowlers/{owls.mate.id}/token", "").status() == 201
    expect owls.mate.client.get("/teams").status() == 401
  })
}

// ## The schedule

test "a match needs settings for its week" {
  with_server(() => {
    (owls, foxes) = (add_team("Owls"), add_team("Foxes"))
    expect put_settings(2, 200, 101).status() == 400 and put_settings(2, 301, 90).status() == 400
    expect put_settings(2, 200, 90).status() == 204 and put_settings(2, 210, 80).status() == 204
    expect owls.mate.client.get("/settings").json_at("settings")
      == `[{"from_week":2,"base":210,"percent":80}]`
    expect add_match(1, owls, foxes).status() == 409
    expect add_match(3, owls, foxes).status() == 201
  })
}

test "a team has one match a week, even if two are added at once" {
  with_server(() => {
    (owls, foxes, bears) = (add_team("Owls"), add_team("Foxes"), add_team("Bears"))
    _ = put_settings(1, 200, 90)
    expect add_match(1, owls, owls).status() == 400
    expect add_match(1, owls, TestTeam { ..foxes, id: 99 }).text_at("code") == "no_such_team"

    pairs = [(owls, foxes), (bears, owls)]
    statuses = tasks.map_index(2, i => add_match(1, pairs[i].0, pairs[i].1).status())
    expect statuses.sorted() == [201, 409]

    id = bears.mate.client.get("/matches").int_at("items.0.id")
    expect secretary().delete("/matches/{id}").status() == 204
    expect add_match(1, foxes, owls).status() == 201
  })
}
