// Asking for a correction, and deciding it.
import json
import server/scenarios
import ../main { with_server }
import ./helpers {
  Person, Played, absence, add_bowler, add_match, add_team, approve, bowl, bowl_night, column,
  confirm, database_accepts, first_match, game, game_150, game_167, game_300, game_90, outcome,
  play_move_and_correct, propose, propose_absence, race, reject, secretary, submit,
}

with scenarios

// ## Asking for one

test "either captain may ask for a correction, which changes nothing yet" {
  with_server(() => {
    (owls, foxes, match_id) = first_match()
    (sheet_id, _) = (bowl(match_id, owls, foxes, 90), bowl(match_id, foxes, owls, 150))
    for person in [owls.mate, add_team("Bears").captain, Person { id: 0, client: secretary() }] {
      expect propose(person, sheet_id, owls.captain, 1, game_300).status() == 403
    }

    expect propose(foxes.captain, sheet_id, owls.captain, 1, "null").status() == 201
    id = propose(owls.captain, sheet_id, owls.captain, 1, game_300).int_at("id")
    shown = secretary().get("/corrections/{id}")
    expect (shown.int_at("before.score"), shown.int_at("after.score")) == (90, 300)
    expect secretary().get("/corrections?status=pending").int_at("items.size") == 2
    expect secretary().get("/corrections?status=approved").int_at("items.size") == 0

    expect outcome(match_id) == ("away", 90, 150)
    expect secretary().get("/sheets/{sheet_id}").int_at("games.size") == 1
  })
}

test "a correction is checked as a submission is" {
  with_server(() => {
    (owls, foxes, match_id) = first_match()
    id = submit(owls.captain, match_id, [game(owls.mate, 1, game_90)]).int_at("id")
    expect propose(owls.captain, id, owls.mate, 1, game_150).text_at("code") == "not_confirmed"
    _ = confirm(foxes.captain, id)

    expect propose(owls.captain, id, owls.mate, 1, "[[10]]").text_at("code") == "impossible_game"
    expect propose(owls.captain, id, owls.mate, 3, game_90).text_at("code") == "no_such_game"
    expect propose(owls.captain, id, owls.mate, 2, "null").text_at("code") == "no_such_game"
    expect propose(owls.captain, id, foxes.mate, 1, game_90).text_at("code") == "not_on_team"

    body = json.object().put("bowler_id", owls.mate.id).put("number", 1).put("reason", "x").finish()
    expect owls.captain.client.post("/sheets/{id}/corrections", body).text_at("field") == "frames"
  })
}

test "a correction has either frames or an absent that's true" {
  with_server(() => {
    (owls, foxes, match_id) = first_match()
    id = bowl(match_id, owls, foxes, 90)
    for frames in ["", `,"frames":null`, ",\"frames\":{game_150}"] {
      for absent in ["", `,"absent":true`, `,"absent":false`, `,"absent":null`] {
        body = absence(owls.captain, 1).replace("}", "{frames}{absent},\"reason\":\"x\"}")
        is_allowed = if frames == "" { absent == `,"absent":true` } else { absent == "" }
        expect owls.captain.client.post("/sheets/{id}/corrections", body).status()
          == if is_allowed { 201 } else { 400 }
      }
    }
  })
}

test "a reason has 1 to 500 characters" {
  with_server(() => {
    Played { owls, sheet_id, .. } = play_move_and_correct()
    for (length, status) in [(0, 400), (1, 201), (500, 201), (501, 400)] {
      reply = propose(owls.captain, sheet_id, owls.captain, 1, game_90, reason: "é".repeat(length))
      expect reply.status() == status
      if status == 400 { expect reply.text_at("field") == "reason" }
    }
  })
}

test "one captain can't use up the other's quota of corrections" {
  with_server(() => {
    (owls, foxes, match_id) = first_match()
    id = bowl(match_id, owls, foxes, 90)
    for _ in 0..200 {
      expect propose(foxes.captain, id, owls.captain, 1, "null").status() == 201
    }

    expect propose(foxes.captain, id, owls.captain, 1, "null").text_at("code") == "over_quota"
    expect propose(owls.captain, id, owls.captain, 1, game_150).status() == 201
  })
}

// ## Deciding

test "an approved correction reaches every later week" {
  with_server(() => {
    (owls, foxes, first) = first_match()
    ids = [first, add_match(2, owls, foxes).int_at("id"), add_match(3, owls, foxes).int_at("id")]
    sheet_ids = ids.map(id => bowl(id, owls, foxes, 150))
    for id in ids { _ = bowl(id, foxes, owls, 167) }
    expect ids.map(outcome) == [("away", 150, 167), ("away", 195, 196), ("away", 195, 196)]

    id = propose(foxes.captain, sheet_ids[0], owls.captain, 1, game_90).int_at("id")
    expect foxes.captain.client.post("/corrections/{id}/approve", "").status() == 403
    expect approve(id).text_at("status") == "approved"
    expect ids.map(outcome) == [("away", 90, 167), ("home", 249, 196), ("home", 222, 196)]
    expect secretary().get("/standings").text_at("teams.0.name") == "Owls"
    expect secretary().get("/sheets/{sheet_ids[0]}").json_at("games.0.frames") == game_90
    expect approve(id).text_at("code") == "not_pending"
  })
}

test "a rejected correction changes nothing, and can't be approved later" {
  with_server(() => {
    (owls, foxes, match_id) = first_match()
    (sheet_id, _) = (bowl(match_id, owls, foxes, 90), bowl(match_id, foxes, owls, 150))
    id = propose(owls.captain, sheet_id, owls.captain, 1, game_300).int_at("id")
    expect foxes.captain.client.post("/corrections/{id}/reject", "").status() == 403
    expect reject(id).text_at("status") == "rejected"
    expect approve(id).status() == 409 and outcome(match_id) == ("away", 90, 150)
  })
}

test "corrections add and strike off games, within the lineup's size" {
  with_server(() => {
    (owls, foxes, match_id) = first_match()
    (sheet_id, _) = (bowl(match_id, owls, foxes, 90), bowl(match_id, foxes, owls, 150))
    left_out = propose(owls.captain, sheet_id, owls.mate, 1, game_167).int_at("id")
    third = propose(owls.captain, sheet_id, add_bowler(owls.id, "Sub"), 1, game_300).int_at("id")
    expect approve(left_out).status() == 200 and approve(third).status() == 409
    expect outcome(match_id) == ("home", 257, 150)

    _ = approve(propose(owls.captain, sheet_id, owls.captain, 1, "null").int_at("id"))
    expect approve(third).status() == 200 and outcome(match_id) == ("home", 467, 150)
  })
}

test "a correction is stale even if its game has since been added and struck off again" {
  with_server(() => {
    (owls, foxes, match_id) = first_match()
    (sheet_id, _) = (bowl(match_id, owls, foxes, 90), bowl(match_id, foxes, owls, 150))
    ids = [0, 1, 2].map(_ => propose(owls.captain, sheet_id, owls.mate, 1, game_300).int_at("id"))
    expect approve(ids[1]).status() == 200
    struck = propose(foxes.captain, sheet_id, owls.mate, 1, "null").int_at("id")
    expect approve(struck).status() == 200

    for id in [ids[0], ids[2]] {
      expect approve(id).status() == 409 and approve(id).text_at("code") == "stale"
    }

    expect outcome(match_id) == ("away", 90, 150)
    again = propose(owls.captain, sheet_id, owls.mate, 1, game_167).int_at("id")
    expect approve(again).status() == 200 and outcome(match_id) == ("home", 257, 150)
  })
}

test "the database itself keeps a confirmed game from changing without approval" {
  with_server(() => {
    (owls, foxes, match_id) = first_match()
    sheet_id = bowl(match_id, owls, foxes, 90)
    _ = propose(owls.captain, sheet_id, owls.mate, 1, game_300)

    expect not database_accepts("update game set score = 300")
    expect not database_accepts("update game set is_current = false where is_current")
    expect not database_accepts("update game set is_current = true where not is_current")
    expect not database_accepts("delete from game where is_current")
    expect not database_accepts("update frame set balls = array[10]")
    expect not database_accepts("delete from frame")
    for is_current in [true, false] {
      expect is_current != database_accepts("""
        with added as (
          insert into game (sheet_id, bowler_id, number, score, is_current)
          values ({sheet_id}, {owls.mate.id}, 2, 90, {is_current}) returning id)
        insert into frame select id, generate_series(1, 10), array[9, 0] from added
        """)
    }
  })
}

// ## Listing

test "anyone in the league lists the corrections in order, or just those with one status" {
  with_server(() => {
    Played { owls, foxes, cats, sheet_id, .. } = play_move_and_correct()
    (ann, bo, cy) = (owls.captain, foxes.captain, cats.captain.client)
    second = propose(bo, sheet_id, ann, 1, game_90).int_at("id")
    expect reject(second).status() == 200
    third = propose(bo, sheet_id, ann, 1, "null").int_at("id")

    all = cy.get("/corrections")
    expect column(all, "id") == ["1", "{second}", "{third}"]
    expect column(all, "status") == [`"approved"`, `"rejected"`, `"pending"`]
    expect column(cy.get("/corrections?status=rejected"), "id") == ["{second}"]
    refusal = cy.get("/corrections?status=lost")
    expect refusal.status() == 400 and refusal.text_at("field") == "status"

    shown = cy.get("/corrections/{second}")
    expect (shown.int_at("before.score"), shown.int_at("after.score")) == (150, 90)
  })
}

// ## Absences

test "corrections turn a game into an absence and back, and add and strike off absences" {
  with_server(() => {
    (owls, foxes, match_id) = first_match()
    (ann, sheet_id) = (owls.captain, bowl(match_id, owls, foxes, 90))
    missed = `{"bowler_id":1,"number":1,"absent":true}`
    bowled = "\{\"bowler_id\":1,\"number\":1,\"score\":90,\"frames\":{game_90}}"

    var before = bowled
    for after in [missed, bowled[..], missed, "null", missed] {
      asked = if after == missed {
        propose_absence(foxes.captain, sheet_id, ann, 1)
      } else {
        propose(ann, sheet_id, ann, 1, if after == bowled { game_90 } else { "null" })
      }

      expect asked.json_at("before") == before and asked.json_at("after") == after
      expect approve(asked.int_at("id")).status() == 200
      shown = secretary().get("/sheets/{sheet_id}")
      expect shown.int_at("games.size") == Int(after == bowled)
      expect shown.int_at("absences.size") == Int(after == missed)
      before = after
    }
  })
}

test "the rules on corrections cover absences" {
  with_server(() => {
    (owls, foxes, match_id) = first_match()
    (ann, al, sub) = (owls.captain, owls.mate, add_bowler(owls.id, "Sub"))
    id = submit(ann, match_id, [game(ann, 1, game_90)], [absence(al, 1)]).int_at("id")
    expect propose_absence(ann, id, ann, 1).text_at("code") == "not_confirmed"
    _ = confirm(foxes.captain, id)
    expect propose_absence(al, id, ann, 1).status() == 403
    expect propose_absence(ann, id, ann, 3).text_at("code") == "no_such_game"
    expect propose_absence(ann, id, foxes.mate, 1).text_at("code") == "not_on_team"

    // Al's absence takes game 1's last place.
    crowding = [propose_absence(ann, id, sub, 1), propose(ann, id, sub, 1, game_90)]
    for asked in crowding { expect approve(asked.int_at("id")).status() == 409 }
    outdated = [propose(ann, id, al, 1, game_300), propose_absence(ann, id, al, 1)]
    expect approve(propose(ann, id, al, 1, "null").int_at("id")).status() == 200
    for asked in outdated {
      expect approve(asked.int_at("id")).text_at("code") == "stale"
    }

    // A game and an absence that are approved at once can't both take the place that's left.
    ids = [crowding[0].int_at("id"), propose(ann, id, al, 1, game_90).int_at("id")]
    expect ann.client.post("/corrections/{ids[0]}/approve", "").status() == 403
    statuses = race(() => approve(ids[0]).status(), () => approve(ids[1]).status())
    expect statuses.sorted() == [200, 409]
    expect secretary().get("/sheets/{id}").int_at("absences.size") == Int(statuses[0] == 200)
  })
}

test "frames that are slipped under an absence are never shown or scored" {
  with_server(() => {
    (owls, foxes, match_id) = first_match()
    id = bowl_night(match_id, owls, foxes, [(owls.captain, [90, none])])
    _ = (bowl(match_id, foxes, owls, 90), propose(owls.captain, id, owls.captain, 2, "null"))
    paths = ["/sheets/{id}", "/matches/{match_id}", "/corrections/1", "/standings"]
    before = paths.map(path => secretary().get(path).body)
    expect database_accepts(
      "insert into frame select id, generate_series(1, 10), array[9, 0] from game where score is null"
    )
    expect paths.map(path => secretary().get(path).body) == before
  })
}

// ## Races and lost replies

test "of two corrections to one game that are approved at once, one is stale" {
  with_server(() => {
    (owls, foxes, match_id) = first_match()
    (sheet_id, _) = (bowl(match_id, owls, foxes, 90), bowl(match_id, foxes, owls, 150))
    ids = [game_167, game_300].map(frames => {
      propose(owls.captain, sheet_id, owls.captain, 1, frames).int_at("id")
    })

    statuses = race(() => approve(ids[0]).status(), () => approve(ids[1]).status())
    expect statuses.sorted() == [200, 409]
    expect outcome(match_id).1 == if statuses[0] == 200 { 167 } else { 300 }
  })
}

test "a correction that's approved and rejected at once is only one or the other" {
  with_server(() => {
    (owls, foxes, match_id) = first_match()
    sheet_id = bowl(match_id, owls, foxes, 90)
    id = propose(owls.captain, sheet_id, owls.captain, 1, game_300).int_at("id")
    statuses = race(() => approve(id).status(), () => reject(id).status())
    expect statuses.sorted() == [200, 409]
    status = secretary().get("/corrections/{id}").text_at("status")
    score = secretary().get("/sheets/{sheet_id}").int_at("games.0.score")
    expect (status, score) == if statuses[0] == 200 { ("approved", 300) } else { ("rejected", 90) }
  })
}

test "a lost reply doesn't leave a correction half made" {
  with_server(() => {
    (owls, foxes, match_id) = first_match()
    (sheet_id, _) = (bowl(match_id, owls, foxes, 90), bowl(match_id, foxes, owls, 150))
    id = propose(owls.captain, sheet_id, owls.captain, 1, game_300).int_at("id")
    retrying = secretary().with_header("idempotency-key", "k")
    _ = simulate(only: [:lost_reply], () => retrying.post("/corrections/{id}/approve", ""))

    is_approved = secretary().get("/corrections/{id}").text_at("status") == "approved"
    expect outcome(match_id).1 == if is_approved { 300 } else { 90 }
    expect retrying.post("/corrections/{id}/approve", "").status() == 200
    expect outcome(match_id) == ("home", 300, 150)
  })
}
