// Bowlers and captains who change teams. eligibility.tests says whom their old team may still name.
import server/scenarios { anonymous }
import ../main { with_server }
import ./helpers {
  Person, TestTeam, absence, add_match, add_team, add_team_of_one, approve, bowl, bowl_night,
  confirm, database_accepts, dispute, fields, first_match, frames_for, game, game_90, move_to,
  name_captain, outcome, propose, put_settings, race, rosters, rows_of, secretary, submit,
  table_as_of,
}

with scenarios

// The Owls' captain sends a sheet, and then goes to captain the Foxes. Returns the sheet's id.
fn send_and_cross_over(match_id: Int, owls: TestTeam, foxes: TestTeam) -> Int {
  id = submit(owls.captain, match_id, [game(owls.captain, 1, game_90)]).int_at("id")
  expect name_captain(owls.id, owls.mate).status() == 204
  expect move_to(foxes.id, owls.captain).status() == 204
  expect name_captain(foxes.id, owls.captain).status() == 204
  id
}

// ## Moving

test "a bowler who moves keeps their token, and is listed and entered by the new team alone" {
  with_server(() => {
    (owls, foxes, match_id) = first_match()
    for _ in 0..2 { expect move_to(foxes.id, owls.mate).status() == 204 }
    expect rosters() == ["Owls captain", "Owls mate, Foxes captain, Foxes mate"]
    expect owls.mate.client.get("/teams").status() == 200

    entries = [game(owls.mate, 1, game_90)]
    expect submit(owls.captain, match_id, entries).text_at("code") == "not_on_team"
    expect submit(foxes.captain, match_id, entries).status() == 201
    expect name_captain(owls.id, owls.mate).text_at("code") == "not_on_team"
  })
}

test "a captain moves once another is named, and the sheet that they sent can still be answered" {
  with_server(() => {
    (owls, foxes, match_id) = first_match()
    id = submit(owls.captain, match_id, [game(owls.captain, 1, game_90)]).int_at("id")
    expect move_to(owls.id, owls.captain).status() == 204
    expect move_to(99, owls.captain).text_at("code") == "no_such_team"
    expect move_to(foxes.id, owls.captain).text_at("code") == "is_captain"

    _ = name_captain(owls.id, owls.mate)
    expect move_to(foxes.id, owls.captain).status() == 204
    expect confirm(foxes.captain, id).int_at("games.0.bowler_id") == owls.captain.id
  })
}

test "a bowler who's moved and named captain at once is only one or the other" {
  with_server(() => {
    (owls, foxes) = (add_team("Owls"), add_team("Foxes"))
    replies = race(() => move_to(foxes.id, owls.mate), () => name_captain(owls.id, owls.mate))
    if replies[0].status() == 204 {
      expect replies[1].text_at("code") == "not_on_team"
    } else {
      expect replies[0].text_at("code") == "is_captain" and replies[1].status() == 204
    }
  })
}

// ## A sheet whose author has moved

test "a sheet's author can't confirm it, even after moving to captain its opponents" {
  with_server(() => {
    (owls, foxes, match_id) = first_match()
    id = send_and_cross_over(match_id, owls, foxes)
    refusal = confirm(owls.captain, id)
    expect refusal.status() == 403 and refusal.text_at("code") == "not_opponent"
    expect not database_accepts("update sheet set status = 'confirmed', answered_by = submitted_by")

    _ = name_captain(foxes.id, foxes.mate)
    expect confirm(foxes.mate, id).status() == 200
  })
}

test "a sheet's author who now captains its opponents may dispute it, and confirm the next" {
  is_disputed = each(true, false)
  with_server(() => {
    (owls, foxes, match_id) = first_match()
    id = send_and_cross_over(match_id, owls, foxes)
    if is_disputed {
      expect dispute(owls.captain, id).text_at("status") == "disputed"
    }

    next = submit(owls.mate, match_id, [game(owls.mate, 1, game_90)]).int_at("id")
    expect confirm(owls.captain, next).status() == 200
  })
}

// ## Averages and results

test "a match's handicaps count games for teams that aren't in it, wherever the bowler is now" {
  with_server(() => {
    (owls, foxes, first) = first_match()
    (al, bears) = (owls.mate, add_team("Bears"))
    _ = bowl_night(first, owls, foxes, [(al, [100])])
    _ = move_to(foxes.id, al)
    second = add_match(2, foxes, bears).int_at("id")
    _ = (bowl_night(second, foxes, bears, [(al, [140])]), bowl(second, bears, foxes, 150))
    for team in [foxes, bears, owls] {
      expect move_to(team.id, al).status() == 204 and outcome(second) == ("home", 140 + 90, 150)
    }
  })
}

test "a bowler may be on both sheets of a match, and both count toward later averages" {
  with_server(() => {
    (owls, foxes, match_id) = first_match()
    _ = bowl_night(match_id, owls, foxes, [(owls.mate, [100])])
    _ = move_to(foxes.id, owls.mate)
    _ = bowl_night(match_id, foxes, owls, [(owls.mate, [140])])
    expect outcome(match_id) == ("away", 100, 140)
    expect fields("/handicaps?week=2", "bowlers.1", "bowler_id team_id average") == "2 2 120"
  })
}

test "four weeks in which bowlers change teams" {
  with_server(() => {
    (owls, foxes) = (add_team("Owls"), add_team("Foxes"))
    (ann, al, bo, bea) = (owls.captain, owls.mate, foxes.captain, foxes.mate)
    cats = add_team_of_one("Cats", "Cy")
    cy = cats.captain
    _ = put_settings(1, 200, 90)
    for at, pair in [(owls, foxes), (foxes, cats), (owls, foxes), (owls, cats)] {
      expect add_match(at + 1, pair.0, pair.1, games: 1).int_at("id") == at + 1
    }

    // 1. A move.
    first = bowl_night(1, owls, foxes, [(ann, [150]), (al, [100])])
    _ = bowl_night(1, foxes, owls, [(bo, [120]), (bea, [110])])
    expect move_to(foxes.id, al).status() == 204 and outcome(1) == ("home", 250, 230)
    expect rosters() == ["Owls captain", "Owls mate, Foxes captain, Foxes mate", "Cy"]
    night = al.client.get("/handicaps?week=2")
    expect night.int_at("bowlers.size") == 5
    expect night.json_at("bowlers.1")
      == `{"bowler_id":2,"team_id":2,"name":"Owls mate","average":100,"handicap":90}`

    // 2. His average follows him.
    _ = bowl_night(2, foxes, cats, [(bo, [120]), (al, [140])])
    _ = bowl_night(2, cats, foxes, [(cy, [200])])
    expect fields("/matches/2", "result.home.lines.0", "average handicap total") == "100 90 230"
    expect outcome(2) == ("home", 422, 200)
    expect table_as_of(2)[..2] == ["1. Foxes 1-0-1, 2 points, 652", "2. Owls 1-0-0, 2 points, 250"]
    expect rows_of(al, 2, "games pins handicap_points total average")
      == ["Foxes 1 140 90 230 120", "Owls 1 100 0 100 120"]

    // 3. His old game is corrected.
    _ = approve(propose(ann, first, al, 1, "null").int_at("id"))
    expect rows_of(al, 2, "total") == ["Foxes 140"]
    _ = approve(propose(ann, first, al, 1, frames_for(70)).int_at("id"))
    expect [1, 2].map(outcome) == [("away", 220, 230), ("home", 449, 200)]
    expect fields("/matches/2", "result.home.lines.0", "handicap") == "117"

    // 4. A sheet that was already sent.
    expect submit(ann, 3, [game(al, 1, game_90)]).text_at("code") == "not_on_team"
    expect submit(ann, 3, [], [absence(al, 1)]).text_at("code") == "not_on_team"
    third = bowl_night(3, owls, foxes, [(ann, [150])])
    expect propose(ann, third, al, 1, game_90).text_at("code") == "not_on_team"
    sent = submit(bo, 3, [game(bo, 1, frames_for(120))], [absence(al, 1)]).int_at("id")
    expect move_to(cats.id, al).status() == 204 and confirm(ann, sent).status() == 200
    expect fields("/matches/3", "result.away.lines.0", "absent_points") == "180"
    expect outcome(3) == ("away", 195, 372)

    // 5. Rows.
    expect rows_of(al, 3, "total average") == ["Cats 0 105", "Foxes 437 105", "Owls 70 105"]
    expect rows_of(al, 1, "total") == ["Cats 0", "Owls 70"]
    expect move_to(owls.id, al).status() == 204
    expect rows_of(al, 3, "total") == ["Foxes 437", "Owls 70"]
    expect fields("/standings?week=3", "teams", "0.total 1.total 2.total") == "1051 415 200"

    // 6. A captain.
    expect move_to(foxes.id, bo).status() == 204
    expect secretary().get("/teams").int_at("teams.1.captain_id") == bo.id
    refusal = move_to(owls.id, bo)
    expect refusal.status() == 409 and refusal.text_at("code") == "is_captain"
    expect name_captain(foxes.id, bea).status() == 204 and move_to(owls.id, bo).status() == 204
    expect name_captain(owls.id, bo).status() == 204
    bos_owls = TestTeam { ..owls, captain: bo }
    _ = (bowl_night(4, bos_owls, cats, [(bo, [130])]), bowl_night(4, cats, bos_owls, [(cy, [200])]))
    expect outcome(4) == ("home", 202, 200)

    // 7. Refusals.
    before = rosters()
    for (client, status) in [(bo.client, 403), (al.client, 403), (anonymous(), 401)] {
      expect client.put("/bowlers/{al.id}/team", `{"team_id":2}`).status() == status
    }

    expect move_to(foxes.id, Person { ..al, id: 999 }).status() == 404
    unknown = move_to(999, al)
    expect unknown.status() == 400 and unknown.text_at("code") == "no_such_team"
    expect rosters() == before
  })
}
