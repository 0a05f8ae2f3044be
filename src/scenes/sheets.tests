// Sending a sheet, and confirming or disputing it.
import server/scenarios { Reply }
import server/test_db
import ../main { with_server }
import ./helpers {
  Person, absence, add_bowler, add_team, approve, bowl, confirm, database_accepts, dispute,
  first_match, game, game_150, game_167, game_300, game_90, name_captain, outcome, propose, race,
  secretary, submit,
}

with scenarios

// ## Submitting

test "a captain submits games frame by frame, and anyone in the league can read them" {
  with_server(() => {
    (owls, foxes, match_id) = first_match()
    sent =
      submit(owls.captain, match_id, [game(owls.mate, 2, game_300), game(owls.mate, 1, game_167)])
    expect sent.status() == 201 and sent.text_at("status") == "pending"

    shown = foxes.mate.client.get("/sheets/{sent.int_at("id")}")
    expect shown.json_at("games.0.frames") == game_167
    expect (shown.int_at("games.0.score"), shown.int_at("games.1.score")) == (167, 300)
  })
}

test "only a team's present captain submits its games" {
  with_server(() => {
    (owls, _, match_id) = first_match()
    entries = [game(owls.mate, 1, game_90)]
    for person in [owls.mate, add_team("Bears").captain, Person { id: 0, client: secretary() }] {
      expect submit(person, match_id, entries).status() == 403
    }

    _ = name_captain(owls.id, owls.mate)
    expect submit(owls.captain, match_id, entries).status() == 403
    expect submit(owls.mate, match_id, entries).status() == 201
  })
}

test "a sheet with a mistake is refused whole, and the last one stands" {
  with_server(() => {
    (owls, foxes, match_id) = first_match()
    good = game(owls.captain, 1, game_90)
    id = submit(owls.captain, match_id, [good]).int_at("id")

    for (bad, code) in [
      (game(owls.mate, 1, "[[10]]"), "impossible_game"),
      (game(owls.mate, 1, game_167.replace("[8,2]", "[8,3]")), "impossible_game"),
      (game(owls.mate, 3, game_90), "no_such_game"),
      (game(owls.captain, 1, game_150), "repeated_game"),
      (game(foxes.mate, 1, game_90), "not_on_team"),
    ] {
      expect submit(owls.captain, match_id, [good, bad]).text_at("code") == code
    }

    expect submit(owls.captain, match_id, [game(owls.mate, 1, "[[11]]")]).status() == 400
    crowd = [good, game(owls.mate, 1, game_90), game(add_bowler(owls.id, "Sub"), 1, game_90)]
    expect submit(owls.captain, match_id, crowd).status() == 409
    expect owls.mate.client.get("/sheets/{id}").text_at("status") == "pending"
  })
}

test "a new sheet replaces a pending one, up to a quota" {
  with_server(() => {
    (owls, _, match_id) = first_match()
    ids = List.filled_by(100, _ => submit(owls.captain, match_id, []).int_at("id"))
    expect submit(owls.captain, match_id, []).text_at("code") == "over_quota"
    expect owls.mate.client.get("/sheets/{ids[98]}").text_at("status") == "replaced"
    expect owls.mate.client.get("/sheets/{ids[99]}").text_at("status") == "pending"
  })
}

test "a sheet always shows its absences, by bowler and then number" {
  with_server(() => {
    (owls, foxes, match_id) = first_match()
    expect submit(owls.captain, match_id, []).json_at("absences") == "[]"

    missed = [absence(owls.captain, 2), absence(owls.mate, 1), absence(owls.mate, 2)]
    sent = submit(owls.captain, match_id, [game(owls.captain, 1, game_90)], missed.reversed())
    id = sent.int_at("id")
    for shown in [sent, confirm(foxes.captain, id), foxes.mate.client.get("/sheets/{id}")] {
      expect shown.json_at("absences") == "[{missed.join(",")}]" and shown.int_at("games.size") == 1
    }

    listed = secretary().get("/handicaps?week=2")
    expect listed.int_at("bowlers.0.average") == 90
      and listed.json_at("bowlers.1.average") == "null"
  })
}

test "an absence is refused as a game in its place would be, and nothing is saved" {
  with_server(() => {
    (owls, foxes, match_id) = first_match()
    (ann, al, abe) = (owls.captain, owls.mate, add_bowler(owls.id, "Abe"))
    bowled = [game(ann, 1, game_90), game(al, 1, game_90)]
    for (slots, status, why) in [
      ([(foxes.captain, 2)][..], 400, "not_on_team"),
      ([(ann, 3)][..], 400, "no_such_game"),
      ([(ann, 2), (ann, 2)][..], 400, "repeated_game"),
      ([(ann, 1)][..], 400, "repeated_game"),
      ([(abe, 1)][..], 409, "more bowlers than this match allows"),
      ([(ann, 2), (al, 2), (abe, 2)][..], 409, "more bowlers than this match allows"),
    ] {
      games = slots.map(((bowler, number)) => game(bowler, number, game_90))
      absences = slots.map(((bowler, number)) => absence(bowler, number))
      refusal = submit(ann, match_id, bowled, absences)
      expect refusal.status() == status and refusal.contains(why)
      as_games = submit(ann, match_id, bowled[..] + games)
      expect as_games.status() == status and as_games.body == refusal.body
    }

    for number in [0, 11] {
      expect submit(ann, match_id, [], [absence(abe, number)]).status() == 400
    }

    expect test_db.rows("select id from sheet union all select id from game") == []
  })
}

// ## Confirming

test "only the opposing captain confirms a sheet" {
  with_server(() => {
    (owls, foxes, match_id) = first_match()
    id = submit(owls.captain, match_id, [game(owls.mate, 1, game_90)]).int_at("id")
    others = [foxes.mate, add_team("Bears").captain, Person { id: 0, client: secretary() }]
    for person in others[..] + [owls.captain, owls.mate] {
      expect confirm(person, id).status() == 403
      expect person.client.post("/sheets/{id}/dispute", "").status() == 403
    }

    // Nor can its team's next captain, and its author can't become the opposing one without moving.
    expect name_captain(owls.id, owls.mate).status() == 204
    expect confirm(owls.mate, id).status() == 403
    expect name_captain(foxes.id, owls.captain).status() == 400

    expect confirm(foxes.captain, id).int_at("answered_by") == foxes.captain.id
    expect submit(owls.mate, match_id, []).text_at("code") == "confirmed"
    expect foxes.captain.client.post("/sheets/{id}/dispute", "").status() == 409
  })
}

test "the database itself refuses a confirmation by anyone but the opposing captain" {
  with_server(() => {
    (owls, foxes, match_id) = first_match()
    _ = submit(owls.captain, match_id, [])
    for person in [owls.captain, owls.mate, foxes.mate, add_team("Bears").captain, foxes.captain] {
      expect database_accepts("update sheet set status = 'confirmed', answered_by = {person.id}")
        == (person.id == foxes.captain.id)
    }

    expect not database_accepts("update sheet set status = 'pending', answered_by = null")
  })
}

test "a disputed sheet can't be confirmed, and its captain sends another" {
  with_server(() => {
    (owls, foxes, match_id) = first_match()
    id = submit(owls.captain, match_id, [game(owls.mate, 1, game_300)]).int_at("id")
    expect dispute(foxes.captain, id).text_at("status") == "disputed"
    expect confirm(foxes.captain, id).text_at("code") == "not_pending"
    again = submit(owls.captain, match_id, [game(owls.mate, 1, game_90)]).int_at("id")
    expect confirm(foxes.captain, again).status() == 200
  })
}

test "games that are swapped during a confirmation aren't confirmed unseen" {
  with_server(() => {
    (owls, foxes, match_id) = first_match()
    seen = submit(owls.captain, match_id, [game(owls.mate, 1, game_90)]).int_at("id")
    statuses = race(
      () => confirm(foxes.captain, seen).status(),
      () => submit(owls.captain, match_id, [game(owls.mate, 1, game_300)]).status(),
    )

    expect statuses == [200, 409] or statuses == [409, 201]
    confirmed = test_db.rows("select id from sheet where status = 'confirmed'")
    expect confirmed == if statuses[0] == 200 { [[some("{seen}")]] } else { [] }
  })
}

// ## A captain who won't finish a match

// How a captain may try to keep a match from being decided, or from being put right.
type Mischief = sends_nothing | floods_sheets | floods_sheets_until_disputed | floods_corrections

// Returns the id from the last reply before the server refused.
fn send_until_refused(send: fn() -> Reply) -> Int {
  var id = send().int_at("id")
  loop {
    reply = send()
    if reply.status() != 201 { return id }
    id = reply.int_at("id")
  }
}

test "a new captain can send a sheet after the last one has used up their quota" {
  with_server(() => {
    (owls, foxes, match_id) = first_match()
    _ = bowl(match_id, foxes, owls, 150)
    ids = List.filled_by(100, _ => submit(owls.captain, match_id, []).int_at("id"))
    expect dispute(foxes.captain, ids[99]).status() == 200

    expect name_captain(owls.id, owls.mate).status() == 204
    expect submit(owls.mate, match_id, [game(owls.captain, 1, game_90)]).status() == 201
  })
}

test "whatever a captain has done, the next one can finish the match and correct it" {
  set_time_limit(2m)
  mischief = each(Mischief.all)
  with_server(() => {
    (owls, foxes, match_id) = first_match()
    theirs = bowl(match_id, foxes, owls, 150)
    match mischief {
      :sends_nothing => {}
      :floods_sheets | :floods_sheets_until_disputed => {
        last = send_until_refused(() => submit(owls.captain, match_id, []))
        if mischief is :floods_sheets_until_disputed { _ = dispute(foxes.captain, last) }
      }
      :floods_corrections => {
        _ = send_until_refused(() => propose(owls.captain, theirs, foxes.captain, 1, "null"))
      }
    }

    expect name_captain(owls.id, owls.mate).status() == 204
    sent = submit(owls.mate, match_id, [game(owls.captain, 1, game_90)])
    expect sent.status() == 201 and confirm(foxes.captain, sent.int_at("id")).status() == 200
    expect approve(propose(owls.mate, theirs, foxes.captain, 1, game_167).int_at("id")).status()
      == 200
    expect outcome(match_id) == ("away", 90, 167)
  })
}
