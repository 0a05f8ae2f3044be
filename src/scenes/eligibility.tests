// Whom a team may name on a sheet or in a correction, once bowlers have moved.
import server/scenarios
import server/test_db
import ../main { with_server }
import ./helpers {
  Played, absence, add_bowler, add_match, add_team, approve, bowl, bowl_night, confirm, dispute,
  first_match, game, game_150, game_167, game_300, game_90, move_to, name_captain, outcome,
  play_and_move, propose, propose_absence, race, reject, rows_of, submit,
}

with scenarios

// One of the Owls' three bowlers, and one of the league's three teams.
type OneOfThree = Int where 0 <= it <= 2

// What may happen between one sheet and the next.
type Upheaval = moves(bowler: OneOfThree, team: OneOfThree) | takes_over(OneOfThree) | disputes

// A sheet has one bowler's game 1, and an absence from game 2.
data Round { bowled: OneOfThree, missed: OneOfThree, then: [Upheaval; 3] }

fn saved_games() -> Int { test_db.rows("select id from game").size }

// ## On a new sheet

test "a bowler who has left may be named again, but only by that team and for that match" {
  with_server(() => {
    (owls, foxes, match_id) = first_match(games: 1)
    (ann, al) = (owls.captain, owls.mate)
    (anns, als) = (game(ann, 1, game_150), game(al, 1, game_150))
    expect submit(ann, match_id, [anns, als]).status() == 201
    expect move_to(add_team("Cats").id, al).status() == 204

    expect submit(ann, match_id, [anns], [absence(al, 1)]).status() == 201
    expect submit(ann, match_id, [anns]).status() == 201
    expect submit(ann, match_id, [anns, als]).status() == 201

    second = add_match(2, owls, foxes, games: 1).int_at("id")
    for refusal in [submit(foxes.captain, match_id, [als]), submit(ann, second, [als])] {
      expect refusal.status() == 400 and refusal.text_at("code") == "not_on_team"
    }
  })
}

test "games are sent again, or added by a correction, after their bowler moves and disputes them" {
  is_corrected = each(false, true)
  with_server(() => {
    (owls, foxes, match_id) = first_match(games: 1)
    (ann, al, bea) = (owls.captain, owls.mate, foxes.mate)
    theirs = [game(foxes.captain, 1, game_300), game(bea, 1, game_90)]
    expect confirm(ann, submit(foxes.captain, match_id, theirs).int_at("id")).status() == 200
    games = [game(ann, 1, game_300), game(al, 1, game_300)]
    first = submit(ann, match_id, games).int_at("id")
    _ = (name_captain(owls.id, al), move_to(foxes.id, ann), name_captain(foxes.id, ann))
    refusal = confirm(ann, first)
    expect refusal.status() == 403 and refusal.text_at("code") == "not_opponent"
    expect dispute(ann, first).status() == 200

    again = submit(al, match_id, if is_corrected { games[1..] } else { games[..] })
    expect again.status() == 201 and confirm(ann, again.int_at("id")).status() == 200
    if is_corrected {
      expect outcome(match_id) == ("away", 300, 390)
      stranger = propose(al, again.int_at("id"), bea, 1, game_90)
      expect stranger.status() == 400 and stranger.text_at("code") == "not_on_team"
      asked = propose(al, again.int_at("id"), ann, 1, game_300)
      expect asked.status() == 201 and approve(asked.int_at("id")).status() == 200
    }

    expect outcome(match_id) == ("home", 600, 390)
    expect rows_of(ann, 1, "total") == ["Foxes 0", "Owls 300"]
  })
}

test "once the secretary is told that a bowler has moved, their old team can't enter them" {
  with_server(() => {
    (owls, foxes, match_id) = first_match()
    seen = race(
      () => (submit(owls.captain, match_id, [game(owls.mate, 1, game_90)]).status(), saved_games()),
      () => (move_to(foxes.id, owls.mate).status(), saved_games()),
    )

    expect seen == [(201, 1), (204, 1)] or seen == [(400, 0), (204, 0)]
  })
}

test "no move stops a team from sending again any sheet that it has sent" (rounds: [Round; 3]) {
  set_time_limit(2m)
  with_server(() => {
    (owls, foxes, match_id) = first_match()
    team_ids = [owls.id, foxes.id, add_team("Cats").id]
    people = [owls.captain, owls.mate, add_bowler(owls.id, "Amy")]
    var captain = owls.captain, last_id = 0, sent = List<(Text, Text)>()
    for round in rounds {
      bowled = game(people[round.bowled], 1, game_90)
      missed = absence(people[round.missed], 2)
      reply = submit(captain, match_id, [bowled], [missed])
      if reply.status() == 201 {
        sent.push((bowled, missed))
        last_id = reply.int_at("id")
      }

      // The server may refuse any of these, as it does a captain's move.
      for upheaval in round.then {
        match upheaval {
          :moves(bowler, team) => _ = move_to(team_ids[team], people[bowler])
          :takes_over(at) => if name_captain(owls.id, people[at]).status() == 204 {
            captain = people[at]
          }
          :disputes => _ = dispute(foxes.captain, last_id)
        }
      }

      expect not sent.is_empty()
      for (games, absences) in sent {
        again = submit(captain, match_id, [games], [absences])
        expect again.status() == 201
        last_id = again.int_at("id")
      }
    }
  })
}

// ## In a correction

test "a bowler who has left a confirmed sheet may be named in a correction, but not on a new sheet" {
  with_server(() => {
    Played { owls, match_id, sheet_id, .. } = play_and_move()
    (ann, al) = (owls.captain, owls.mate)
    for (bowler, status, code) in [(al, 400, "not_on_team"), (ann, 409, "confirmed")] {
      refusal = submit(ann, match_id, [game(bowler, 1, game_90)])
      expect refusal.status() == status and refusal.text_at("code") == code
    }

    asked = propose(ann, sheet_id, al, 1, game_300)
    expect asked.status() == 201 and approve(asked.int_at("id")).status() == 200
    expect outcome(match_id) == ("home", 450, 300)
  })
}

test "a correction may name a bowler who has left, on a sheet that has or once had them" {
  score: Int? = each(some(100), none)
  with_server(() => {
    (owls, foxes, match_id) = first_match()
    (ann, al) = (owls.captain, owls.mate)
    id = bowl_night(match_id, owls, foxes, [(al, [score])])
    _ = move_to(foxes.id, al)
    expect propose(ann, id, al, 3, game_90).text_at("code") == "no_such_game"
    expect approve(propose(foxes.captain, id, al, 1, "null").int_at("id")).status() == 200
    expect approve(propose(ann, id, al, 2, game_90).int_at("id")).status() == 200
    expect approve(propose_absence(ann, id, al, 1).int_at("id")).status() == 200
  })
}

test "a correction may name a bowler who has left, if a replaced sheet had them" {
  with_server(() => {
    (owls, foxes, match_id) = first_match()
    (ann, al) = (owls.captain, owls.mate)
    _ = submit(ann, match_id, [], [absence(al, 1)])
    id = bowl(match_id, owls, foxes, 90)
    _ = move_to(foxes.id, al)
    expect propose(ann, id, al, 3, game_90).text_at("code") == "no_such_game"
    expect approve(propose(foxes.captain, id, al, 2, game_90).int_at("id")).status() == 200
  })
}

test "a correction that isn't approved doesn't put a bowler on a sheet" {
  with_server(() => {
    (owls, foxes, match_id) = first_match()
    (ann, al) = (owls.captain, owls.mate)
    id = bowl(match_id, owls, foxes, 90)
    _ = reject(propose(ann, id, al, 1, game_300).int_at("id"))
    pending = propose(ann, id, al, 1, game_150).int_at("id")
    _ = move_to(foxes.id, al)
    expect propose(ann, id, al, 1, game_167).text_at("code") == "not_on_team"

    expect approve(pending).status() == 200
    expect propose(ann, id, al, 1, game_167).int_at("before.score") == 150
  })
}
