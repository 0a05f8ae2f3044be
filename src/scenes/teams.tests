// Teams, their captains and their bowlers' tokens.
import server/scenarios { anonymous }
import ../main { with_server }
import ./helpers { add_team, issue_token, name_captain, named, secretary, with_token }

with scenarios

test "the secretary adds teams, each with a name of its own" {
  with_server(() => {
    expect anonymous().post("/teams", named("Owls")).status() == 401
    expect with_token("stranger", "a guess").post("/teams", named("Owls")).status() == 401
    expect secretary().post("/teams", named("Owls")).status() == 201
    expect secretary().post("/teams", named("Owls")).text_at("code") == "name_taken"
    expect secretary().post("/teams", named(" ")).status() == 400
  })
}

test "a team's or a bowler's name has 1 to 100 characters" {
  with_server(() => {
    for path in ["/teams", "/teams/{add_team("Owls").id}/bowlers"] {
      for (length, status) in [(0, 400), (1, 201), (100, 201), (101, 400)] {
        reply = secretary().post(path, named("é".repeat(length)))
        expect reply.status() == status
        if status == 400 { expect reply.text_at("field") == "name" }
      }
    }
  })
}

test "a team's captain is one of its own bowlers" {
  with_server(() => {
    (owls, foxes) = (add_team("Owls"), add_team("Foxes"))
    expect name_captain(owls.id, foxes.mate).text_at("code") == "not_on_team"
    expect name_captain(99, foxes.mate).status() == 404
    expect secretary().post("/teams/99/bowlers", named("Ann")).status() == 404

    listed = foxes.mate.client.get("/teams")
    expect listed.int_at("teams.0.captain_id") == owls.captain.id
    expect listed.text_at("teams.0.bowlers.1.name") == "Owls mate"
  })
}

test "only the secretary hands out tokens, and a new token ends the last one" {
  with_server(() => {
    owls = add_team("Owls")
    expect owls.captain.client.post("/bowlers/{owls.mate.id}/token", "").status() == 403
    expect owls.mate.client.get("/teams").status() == 200
    expect issue_token(owls.mate.id).status() == 201
    expect owls.mate.client.get("/teams").status() == 401
  })
}
