// These tests run the real server beside an empty database, on a simulated network and clock.
import json
import keys { FakeKeys }
import server/db { Schema }
import server/scenarios { TestClient, anonymous, as_user }
import server/test_db

with scenarios

const secretary_token: Str = "the secretary's token for tests"

// The test database accepts any client, so its password is empty.
with Keys, KeyChecks =
  FakeKeys.with_keys([("DATABASE_URL", "".bytes), ("SECRETARY_TOKEN", secretary_token.bytes)])

fn with_server(scene: fn()) { test_db.run(main, database.Migrations.steps, scene) }

fn with_token(name: Str, token: Str) -> TestClient {
  as_user(name).with_header("authorization", "Bearer {token}")
}

fn secretary() -> TestClient { with_token("secretary", secretary_token) }

fn named(name: Str) -> Text { json.object().put("name", name).finish() }

// ## Teams

test "the secretary adds teams, each with a name of its own" {
  with_server(() => {
    expect anonymous().post("/teams", named("Owls")).status() == 401
    expect with_token("stranger", "a guess").post("/teams", named("Owls")).status() == 401
    expect secretary().post("/teams", named("Owls")).status() == 201
    expect secretary().post("/teams", named("Owls")).text_at("code") == "name_taken"
    expect secretary().post("/teams", named(" ")).status() == 400
  })
}
