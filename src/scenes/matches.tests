// Scheduling, listing and canceling matches.
import server/scenarios
import ../main { with_server }
import ./helpers {
  TestTeam, add_match, add_team, bowl, column, confirm, dispute, first_match, game, game_90,
  put_settings, race, secretary, submit,
}

with scenarios

// ## Scheduling

test "a team has one match a week, even if two are added at once" {
  with_server(() => {
    (owls, foxes, bears) = (add_team("Owls"), add_team("Foxes"), add_team("Bears"))
    _ = put_settings(1, 200, 90)
    expect add_match(1, owls, owls).status() == 400
    expect add_match(1, owls, TestTeam { ..foxes, id: 99 }).text_at("code") == "no_such_team"

    statuses =
      race(() => add_match(1, owls, foxes).status(), () => add_match(1, bears, owls).status())
    expect statuses.sorted() == [201, 409]

    id = bears.mate.client.get("/matches").int_at("items.0.id")
    expect secretary().delete("/matches/{id}").status() == 204
    expect add_match(1, foxes, owls).status() == 201
  })
}

// ## Listing

test "matches are listed by week, up to 200 on a page" {
  with_server(() => {
    (owls, foxes, _) = first_match(week: 2, games: 1)
    for week in reverse 3..=206 {
      expect add_match(week, owls, foxes, games: 1).status() == 201
    }

    first = secretary().get("/matches")
    expect column(first, "week") == List.filled_by(200, at => "{at + 2}")
    last = secretary().get("/matches?after={first.text_at("next").percent_encode()}")
    expect column(last, "week") == ["202", "203", "204", "205", "206"]
    expect not last.contains("next")

    expect column(secretary().get("/matches?limit=2"), "week") == ["2", "3"]
    for query in ["limit=201", "after=junk"] {
      expect secretary().get("/matches?{query}").status() == 400
    }
  })
}

// ## Canceling

test "a match can be canceled until it has confirmed games" {
  with_server(() => {
    (owls, foxes, mistaken) = first_match()
    _ = submit(owls.captain, mistaken, [game(owls.mate, 1, game_90)])
    expect secretary().delete("/matches/{mistaken}?discard=true").status() == 204

    match_id = add_match(1, foxes, owls).int_at("id")
    _ = confirm(foxes.captain, submit(owls.captain, match_id, []).int_at("id"))
    expect secretary().delete("/matches/{match_id}").status() == 409
  })
}

test "a match with a pending sheet is canceled only if the secretary asks to discard it" {
  with_server(() => {
    (owls, foxes, first) = first_match(games: 1)
    (ann, bo) = (owls.captain, foxes.captain)
    ids = [ann, bo].map(by => submit(by, first, [game(by, 1, game_90)]).int_at("id"))
    for query in ["", "?discard=false", "?discard", "?discard=", "?discard=1", "?discard=junk"] {
      refusal = secretary().delete("/matches/{first}{query}")
      expect refusal.status() == 409 and refusal.text_at("code") == "has_pending_sheet"
    }

    for id in ids {
      expect secretary().get("/sheets/{id}").text_at("status") == "pending"
    }

    expect dispute(bo, ids[0]).status() == 200
    expect secretary().delete("/matches/{first}").text_at("code") == "has_pending_sheet"
    expect ann.client.delete("/matches/{first}?discard=true").status() == 403
    expect secretary().delete("/matches/{first}?discard=true").status() == 204
    expect secretary().get("/matches/{first}").status() == 404
    expect secretary().delete("/matches/{first}?discard=true").status() == 404

    second = add_match(2, owls, foxes, games: 1).int_at("id")
    _ = dispute(bo, submit(ann, second, []).int_at("id"))
    expect secretary().delete("/matches/{second}").status() == 204
  })
}

test "a match with a confirmed sheet and a pending one is refused for its confirmed games" {
  with_server(() => {
    (owls, foxes, match_id) = first_match(games: 1)
    _ = (bowl(match_id, owls, foxes, 90), submit(foxes.captain, match_id, []))
    for query in ["", "?discard=true"] {
      refusal = secretary().delete("/matches/{match_id}{query}")
      expect refusal.status() == 409
      expect refusal.body == `{"error":"that match has confirmed games"}`
    }
  })
}

test "a sheet that's confirmed as its match is canceled is never lost" {
  with_server(() => {
    (owls, foxes, match_id) = first_match()
    id = submit(owls.captain, match_id, [game(owls.captain, 1, game_90)]).int_at("id")
    statuses = race(
      () => confirm(foxes.captain, id).status(),
      () => secretary().delete("/matches/{match_id}?discard=true").status(),
    )

    expect statuses == [200, 409] or statuses == [404, 204]
    expect secretary().get("/handicaps?week=2").json_at("bowlers.0.average")
      == if statuses[0] == 200 { "90" } else { "null" }
  })
}

test "a sheet that's sent as its match is canceled is either refused or kept" {
  // Canceling is the shorter request, so it would always win if it didn't start late.
  reads_first = each(0..3)
  with_server(() => {
    (owls, _, match_id) = first_match()
    replies = race(
      () => submit(owls.captain, match_id, [game(owls.captain, 1, game_90)]),
      () => {
        for _ in 0..reads_first { _ = secretary().get("/settings") }
        secretary().delete("/matches/{match_id}")
      },
    )

    if replies[0].status() == 201 {
      expect replies[1].text_at("code") == "has_pending_sheet"
      expect secretary().get("/sheets/{replies[0].int_at("id")}").text_at("status") == "pending"
    } else {
      expect replies.map(reply => reply.status()) == [404, 204]
    }
  })
}
