// Writes that are sent again with an Idempotency-Key.
import json
import server/scenarios
import ../main { with_server }
import ./helpers {
  Person, add_team, add_team_of_one, first_match, game, game_150, game_300, game_90, name_captain,
  rosters, secretary, submit, with_token,
}

with scenarios

fn with_key(by: Person, key: Str) -> Person {
  Person { ..by, client: by.client.with_header("idempotency-key", key) }
}

fn sheet_statuses(match_id: Int) -> List<Text> {
  shown = secretary().get("/matches/{match_id}")
  List.filled_by(shown.int_at("sheets.size"), at => shown.text_at("sheets.{at}.status"))
}

test "a sheet that's repeated gets its first reply, and its key can't be used for another" {
  with_server(() => {
    (owls, _, match_id) = first_match(week: 2, games: 1)
    (ann, retrying) = (owls.captain, with_key(owls.captain, "k"))
    first = submit(retrying, match_id, [game(ann, 1, game_90)])
    expect first.status() == 201 and submit(ann, match_id, [game(ann, 1, game_150)]).status() == 201

    again = submit(retrying, match_id, [game(ann, 1, game_90)])
    expect again.status() == 201 and again.body == first.body
    expect sheet_statuses(match_id) == ["replaced", "pending"]

    refusal = submit(retrying, match_id, [game(ann, 1, game_300)])
    expect refusal.status() == 409 and refusal.text_at("code") == "key_reused"
  })
}

test "a key is kept for a day" {
  with_server(() => {
    (owls, _, match_id) = first_match()
    retrying = with_key(owls.captain, "k")
    id = submit(retrying, match_id, []).int_at("id")
    scenarios.move_clock(23h)
    expect submit(retrying, match_id, []).int_at("id") == id
    scenarios.move_clock(2h)
    expect submit(retrying, match_id, []).int_at("id") != id
    expect sheet_statuses(match_id) == ["replaced", "pending"]
  })
}

test "a key doesn't cover a token, so a repeat issues another" {
  with_server(() => {
    cy = add_team_of_one("Cats", "Cy").captain
    retrying = secretary().with_header("idempotency-key", "k")
    tokens = List.filled_by(2, _ => retrying.post("/bowlers/{cy.id}/token", "").text_at("token"))
    expect tokens[0] != tokens[1]
    expect tokens.map(token => with_token("Cy", token).get("/teams").status()) == [401, 200]
  })
}

test "a key doesn't cover a write that was refused, so a repeat may succeed" {
  with_server(() => {
    (owls, cats) = (add_team("Owls"), add_team_of_one("Cats", "Cy"))
    retrying = secretary().with_header("idempotency-key", "k")
    (path, body) =
      ("/bowlers/{owls.captain.id}/team", json.object().put("team_id", cats.id).finish())
    refusal = retrying.put(path, body)
    expect refusal.status() == 409 and refusal.text_at("code") == "is_captain"

    expect name_captain(owls.id, owls.mate).status() == 204
    expect retrying.put(path, body).status() == 204
    expect rosters() == ["Owls mate", "Owls captain, Cy"]
  })
}
