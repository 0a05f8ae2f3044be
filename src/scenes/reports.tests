// Results, handicaps and standings. season.tests compares them all with a model.
import server/scenarios { anonymous }
import ../main { with_server }
import ./helpers {
  absence, add_bowler, add_match, add_team, approve, bowl, bowl_night, confirm, dispute, fields,
  first_match, frames_for, game, game_150, game_167, game_300, game_90, outcome,
  play_move_and_correct, propose, propose_absence, put_absence_settings, put_settings, secretary,
  submit, table_as_of,
}

with scenarios

// ## Results and handicaps

test "a match has a result once both sheets are confirmed" {
  with_server(() => {
    (owls, foxes, match_id) = first_match()
    _ = bowl(match_id, owls, foxes, 90)
    _ = submit(foxes.captain, match_id, [game(foxes.mate, 1, game_150)])

    shown = owls.captain.client.get("/matches/{match_id}")
    expect shown.json_at("result") == "null" and shown.text_at("sheets.1.status") == "pending"
    _ = confirm(owls.captain, shown.int_at("sheets.1.id"))
    expect outcome(match_id) == ("away", 90, 150)
  })
}

test "a disputed or replaced sheet decides no match, and counts toward no average or total" {
  is_disputed = each(true, false)
  with_server(() => {
    (owls, foxes, match_id) = first_match()
    _ = bowl(match_id, foxes, owls, 150)
    wrong = submit(owls.captain, match_id, [game(owls.captain, 1, game_300)]).int_at("id")
    if is_disputed {
      expect dispute(foxes.captain, wrong).status() == 200
    } else {
      expect submit(owls.captain, match_id, [game(owls.captain, 1, game_167)]).status() == 201
    }

    expect secretary().get("/matches/{match_id}").json_at("result") == "null"
    expect secretary().get("/handicaps?week=2").json_at("bowlers.0.average") == "null"
    expect table_as_of(1) == ["1. Owls 0-0-0, 0 points, 0", "1. Foxes 0-0-0, 0 points, 0"]

    _ = bowl(match_id, owls, foxes, 90)
    expect outcome(match_id) == ("away", 90, 150)
    expect secretary().get("/handicaps?week=2").int_at("bowlers.0.average") == 90
    expect table_as_of(1) == ["1. Foxes 1-0-0, 2 points, 150", "2. Owls 0-0-1, 0 points, 90"]
  })
}

test "an earlier night that's entered late counts from the moment it's confirmed" {
  with_server(() => {
    (owls, foxes, first) = first_match()
    second = add_match(2, owls, foxes).int_at("id")
    _ = (bowl(second, owls, foxes, 90), bowl(second, foxes, owls, 150))
    expect outcome(second) == ("away", 90, 150)

    late = submit(owls.captain, first, [game(owls.captain, 1, game_90)]).int_at("id")
    expect outcome(second) == ("away", 90, 150)
    _ = confirm(foxes.captain, late)
    expect outcome(second) == ("home", 90 + 99, 150)
  })
}

test "a night's handicaps follow the settings of its own week" {
  with_server(() => {
    (owls, foxes, first) = first_match()
    _ = bowl(first, owls, foxes, 150)
    _ = put_settings(3, 220, 50)

    for (week, average, handicap) in [(1, "null", 0), (2, "150", 45), (3, "150", 35)] {
      listed = foxes.mate.client.get("/handicaps?week={week}")
      expect listed.json_at("bowlers.0.average") == average
      expect listed.int_at("bowlers.0.handicap") == handicap
    }
  })
}

// ## Absences, empty places and forfeits

test "two empty sheets are a loss for both, until a correction adds a game" {
  with_server(() => {
    (owls, foxes, match_id) = first_match()
    ids = [owls, foxes].map(team => submit(team.captain, match_id, []).int_at("id"))
    _ = (confirm(foxes.captain, ids[0]), confirm(owls.captain, ids[1]))
    expect outcome(match_id) == ("none", 0, 0)
    expect table_as_of(1) == ["1. Owls 0-0-1, 0 points, 0", "1. Foxes 0-0-1, 0 points, 0"]

    gutters = game_90.replace("9", "0")
    _ = approve(propose(foxes.captain, ids[1], foxes.mate, 1, gutters).int_at("id"))
    expect outcome(match_id) == ("away", 0, 0)
    expect table_as_of(1) == ["1. Foxes 1-0-0, 2 points, 0", "2. Owls 0-0-1, 0 points, 0"]
  })
}

test "empty places score by their own week's settings, and count in the standings" {
  with_server(() => {
    (owls, foxes, first) = first_match()
    _ = put_absence_settings(2, 10, 120, 1)
    ids = [first, add_match(2, owls, foxes).int_at("id")]
    for id in ids { _ = (bowl(id, owls, foxes, 300), bowl(id, foxes, owls, 300)) }

    // Game 1 has one empty place. Nobody bowled game 2, so its two score nothing.
    expect ids.map(outcome) == [("tie", 300, 300), ("tie", 420, 420)]
    shown = secretary().get("/standings")
    expect (shown.int_at("teams.0.total"), shown.int_at("teams.0.vacancy_points")) == (720, 120)
  })
}

test "only the absences of a confirmed sheet score" {
  with_server(() => {
    (owls, foxes, first) = first_match()
    (ann, al, second) = (owls.captain, owls.mate, add_match(2, owls, foxes).int_at("id"))
    _ = (bowl(first, owls, foxes, 150), bowl(second, foxes, owls, 300))
    bowled = [game(al, 1, game_90), game(al, 2, game_90)]
    _ = dispute(foxes.captain, submit(ann, second, bowled, [absence(ann, 2)]).int_at("id"))
    _ = submit(ann, second, bowled, [absence(ann, 1), absence(ann, 2)])
    _ = confirm(foxes.captain, submit(ann, second, bowled, [absence(ann, 1)]).int_at("id"))

    expect outcome(second) == ("home", 180 + 140 + 45, 300)
    expect secretary().get("/matches/{second}").json_at("result.home.lines.0")
      == `{"bowler_id":1,"games":0,"pins":0,"average":150,"handicap":45,"absent_games":1,"absent_points":185,"total":185}`
  })
}

test "five weeks with absences, empty places and forfeits" {
  with_server(() => {
    (owls, foxes) = (add_team("Owls"), add_team("Foxes"))
    (ann, al, amy, abe) =
      (owls.captain, owls.mate, add_bowler(owls.id, "Amy"), add_bowler(owls.id, "Abe"))
    (bo, bea, ben) = (foxes.captain, foxes.mate, add_bowler(foxes.id, "Ben"))
    expect put_absence_settings(1, 10, 120, 2).status() == 204
    for week in 1..=5 {
      expect add_match(week, owls, foxes, places: 3).int_at("id") == week
    }

    // 1. A newcomer's absence, and an empty place.
    first = bowl_night(1, owls, foxes, [(ann, [150, 150]), (al, [90, 90]), (amy, [none, none])])
    _ = bowl_night(1, foxes, owls, [(bo, [160, 160]), (bea, [100, 100]), (ben, [140])])
    expect fields(
      "/matches/1",
      "result.home.lines.2",
      "games pins absent_games absent_points total",
    ) == "0 0 2 240 240"
    expect fields("/matches/1", "result", "home.vacancy_points away.vacancy_points") == "0 120"
    expect outcome(1) == ("away", 720, 780)
    expect fields("/handicaps?week=2", "bowlers", "2.average 6.average") == "null 140"

    // 2. Absences that score from averages.
    _ = bowl_night(2, owls, foxes, [(ann, [none, none]), (al, [100, 100]), (amy, [130, 130])])
    _ = bowl_night(2, foxes, owls, [(bo, [150, 150]), (bea, [85, 85]), (ben, [70, none])])
    expect fields("/matches/2", "result.home.lines.0", "absent_points") == "370"
    expect fields("/matches/2", "result.away.lines.2", "absent_points total") == "184 308"
    expect outcome(2) == ("away", 1028, 1030)
    expect fields("/handicaps?week=3", "bowlers", "0.average 6.average") == "150 105"

    // 3. A correction reaches a later absence.
    _ = approve(propose(ann, first, ann, 1, frames_for(210)).int_at("id"))
    expect [1, 2].map(outcome) == [("tie", 780, 780), ("home", 1034, 1030)]
    expect fields("/matches/2", "result.home.lines.0", "absent_points") == "376"
    expect table_as_of(2) == ["1. Owls 1-1-0, 3 points, 1814", "2. Foxes 0-1-1, 1 points, 1810"]
    expect fields("/standings?week=2", "teams", "0.vacancy_points 1.vacancy_points") == "0 120"
    row = "games pins handicap_points absent_games absent_points total average"
    expect fields("/standings?week=2", "teams.0.bowlers.0", row) == "2 360 0 2 376 736 180"

    // 4. Too few bowlers.
    third = bowl_night(3, owls, foxes, [(ann, [180, 180]), (al, [95, none])])
    _ = bowl_night(3, foxes, owls, [])
    expect outcome(3) == ("home", 705, 0)
    expect fields("/matches/3", "result", "home.forfeit away.forfeit home.vacancy_points")
      == "false true 120"
    expect fields("/matches/3", "result.home.lines.1", "absent_games absent_points") == "1 0"
    expect approve(propose(ann, third, al, 2, frames_for(95)).int_at("id")).json_at("before.absent")
      == "true"
    expect fields("/matches/3", "result.home", "total vacancy_points") == "1014 240"
    _ = approve(propose_absence(ann, third, ann, 1).int_at("id"))
    expect fields("/matches/3", "result.home", "total vacancy_points") == "696 120"

    // 5. Two forfeits.
    _ = bowl_night(4, owls, foxes, [(ann, [none, none]), (al, [none, none]), (amy, [none, none])])
    _ = bowl_night(4, foxes, owls, [])
    expect outcome(4) == ("none", 0, 0)
    expect fields("/matches/4", "result", "home.forfeit away.forfeit") == "true true"
    expect table_as_of(4) == ["1. Owls 2-1-1, 5 points, 2510", "2. Foxes 0-1-3, 1 points, 1810"]

    // 6. New settings leave the earlier weeks alone.
    before = [1, 2, 3, 4].map(id => secretary().get("/matches/{id}").body)
    expect put_absence_settings(5, 300, 0, 1).status() == 204
    expect fields("/settings", "settings.1", "absent_penalty vacancy_score min_bowlers")
      == "300 0 1"
    expect [1, 2, 3, 4].map(id => secretary().get("/matches/{id}").body) == before
    _ = (bowl_night(5, owls, foxes, [(ann, [none]), (al, [95])]), bowl_night(5, foxes, owls, []))
    expect fields("/matches/5", "result.home", "lines.0.absent_points total") == "18 207"

    // 7. An absence can't be added to a full game.
    expect approve(propose_absence(ann, first, abe, 1).int_at("id")).status() == 409
    expect outcome(1) == ("tie", 780, 780)
  })
}

// ## Standings

test "anyone in the league sees the standings as of any week" {
  with_server(() => {
    (owls, foxes, first) = first_match()
    (second, third) =
      (add_match(2, foxes, owls).int_at("id"), add_match(3, owls, foxes).int_at("id"))
    _ = (bowl(first, owls, foxes, 90), bowl(first, foxes, owls, 150))
    _ = (bowl(second, owls, foxes, 167), bowl(second, foxes, owls, 150))
    _ = bowl(third, owls, foxes, 300)

    early = owls.mate.client.get("/standings?week=1")
    expect early.text_at("teams.0.name") == "Foxes" and early.int_at("teams.0.points") == 2
    expect early.int_at("teams.1.losses") == 1 and early.int_at("teams.1.bowlers.0.average") == 90

    // Week 3 is undecided, so its game moves an average and nothing else.
    latest = owls.mate.client.get("/standings")
    expect (latest.int_at("teams.0.total"), latest.int_at("teams.1.total")) == (356, 345)
    expect latest.json_at("teams.0.bowlers.0")
      == `{"bowler_id":1,"name":"Owls captain","games":2,"pins":257,"handicap_points":99,"absent_games":0,"absent_points":0,"total":356,"average":185}`
    expect latest.int_at("teams.0.bowlers.1.games") == 0

    expect owls.mate.client.get("/standings?week=0").status() == 400
    expect anonymous().get("/standings").status() == 401
  })
}

test "the table shows each team's record, and ranks by points and then by total" {
  with_server(() => {
    (owls, foxes) = (add_team("Owls"), add_team("Foxes"))
    (bears, hares) = (add_team("Bears"), add_team("Hares"))
    _ = put_settings(1, 200, 0)
    for (week, home, home_score, away, away_score) in [
      (1, owls, 90, foxes, 150),
      (1, bears, 167, hares, 167),
      (2, owls, 300, bears, 300),
      (2, foxes, 150, hares, 90),
      (3, hares, 167, owls, 167),
    ] {
      match_id = add_match(week, home, away).int_at("id")
      _ = (bowl(match_id, home, away, home_score), bowl(match_id, away, home, away_score))
    }

    expect table_as_of(1) == [
      "1. Foxes 1-0-0, 2 points, 150",
      "2. Bears 0-1-0, 1 points, 167",
      "2. Hares 0-1-0, 1 points, 167",
      "4. Owls 0-0-1, 0 points, 90",
    ]
    expect table_as_of(3) == [
      "1. Foxes 2-0-0, 4 points, 300",
      "2. Owls 0-2-1, 2 points, 557",
      "3. Bears 0-2-0, 2 points, 467",
      "4. Hares 0-2-1, 2 points, 424",
    ]
  })
}

// ## The week that's asked for

test "the standings ignore a week that's empty or misspelled, and give the latest" {
  with_server(() => {
    _ = play_move_and_correct()
    latest = secretary().get("/standings")
    expect latest.text_at("teams.0.name") == "Owls" and latest.int_at("teams.0.points") == 2
    for path in ["/standings?weak=1", "/standings?week="] {
      shown = secretary().get(path)
      expect shown.status() == 200 and shown.body == latest.body
    }

    expect table_as_of(1).has("1. Owls 0-0-0, 0 points, 0")
  })
}

test "handicaps need a week that has settings, and neither report goes past week 520" {
  with_server(() => {
    _ = play_move_and_correct()
    early = secretary().get("/handicaps?week=1")
    expect early.status() == 409
    expect early.text_at("error") == "that week has no handicap settings yet"

    for path in ["/handicaps", "/handicaps?week=521", "/standings?week=521"] {
      refusal = secretary().get(path)
      expect refusal.status() == 400 and refusal.text_at("field") == "week"
    }
  })
}
