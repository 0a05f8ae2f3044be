// Who may call what, what becomes of a request whose caller loses a right, and large bodies.
import tasks
import server/access_test { Customer }
import server/db
import server/scenarios { TestClient, anonymous }
import server/test_db
import server/two_worlds
import ../main { with_server }
import ./helpers {
  Person, TestTeam, absence, add_bowler, add_match, add_team, bowl, dispute, first_match, game,
  game_150, game_167, game_300, game_90, issue_token, move_to, name_captain, propose,
  propose_absence, put_settings, race, secretary, submit, with_token,
}

with scenarios

// ## Requests for each route

// A request that works for the Foxes' captain after `leave_work_for_captain`, and its status. Even
// a read has a body, so that it can be sent slowly.
data Request { method: Text = "GET", path: Text, body: Text = `{}`, status: Int = 200 }

fn Request.send(self, by: TestClient) -> Int { by.call(@method, @path, @body).status() }

const members_reads: List<Text> = [
  "/teams", "/settings", "/matches", "/matches/1", "/sheets/1", "/corrections", "/corrections/1",
  "/handicaps?week=2", "/standings",
]

const captains_writes: List<Request> = [
  Request { method: "POST", path: "/matches/1/sheets", body: `{"games":[]}`, status: 201 },
  Request { method: "POST", path: "/sheets/2/confirm" },
  Request { method: "POST", path: "/sheets/2/dispute" },
  Request {
    method: "POST",
    path: "/sheets/1/corrections",
    body: `{"bowler_id":1,"number":1,"frames":null,"reason":"misread"}`,
    status: 201,
  },
]

const secretarys_writes: List<Text> = [
  "POST /teams",
  "POST /teams/1/bowlers",
  "PUT /teams/1/captain",
  "PUT /bowlers/2/team",
  "POST /bowlers/1/token",
  "PUT /settings/1",
  "POST /matches",
  "DELETE /matches/2?discard=true",
  "POST /corrections/1/approve",
  "POST /corrections/1/reject",
]

// Returns the Foxes. The Owls have a confirmed sheet with a correction, and a pending sheet.
fn leave_work_for_captain() -> TestTeam {
  (owls, foxes, match_id) = first_match()
  _ = propose(owls.captain, bowl(match_id, owls, foxes, 90), owls.captain, 1, game_150)
  _ = submit(owls.captain, add_match(2, owls, foxes).int_at("id"), [])
  foxes
}

// ## Who may call what

// Two teams that have used each route, and left something for each to act on.
fn set_up_league(name: Str) -> Customer {
  (ours, theirs) = (add_team(name), add_team("{name} rivals"))
  _ = put_settings(1, 200, 90)
  ids = [1, 2, 3, 4].map(week => add_match(week, ours, theirs).int_at("id"))
  (sheet_id, _) = (bowl(ids[0], ours, theirs, 90), bowl(ids[0], theirs, ours, 150))
  _ = propose(ours.captain, sheet_id, ours.captain, 1, game_167)
  _ = propose_absence(ours.captain, sheet_id, ours.mate, 1)
  _ = submit(ours.captain, ids[1], [game(ours.mate, 1, game_90)], [absence(ours.mate, 2)])
  for id in ids[1..3] {
    _ = submit(theirs.captain, id, [game(theirs.mate, 1, game_90)])
  }

  _ = move_to(theirs.id, add_bowler(ours.id, "{name} leaver"))
  _ = ours.mate.client.get("/handicaps?week=2")

  Customer {
    people: [ours.captain.client, theirs.captain.client, ours.mate.client],
    staff: [secretary()],
    staff_only: [
      "POST /teams",
      "/teams/:id/*",
      "/bowlers/*",
      "PUT /settings/:from_week",
      "POST /matches",
      "DELETE /matches/:id",
      "/corrections/:id/approve",
      "/corrections/:id/reject",
    ],
    refused: [(ours.mate.client, "POST PUT PATCH DELETE /*")],
  }
}

// This finds each route by itself, including any that are added later. The whole league may read
// everything, so what's tested is strangers and roles.
test "each route refuses strangers, and those whose role is too low" {
  set_time_limit(5m)
  access_test.run(with_server, set_up_league, [:shared("/*")])
}

test "nothing can be read without a token" {
  with_server(() => {
    _ = set_up_league("Owls")
    for path in members_reads {
      expect (anonymous().get(path).status(), secretary().get(path).status()) == (401, 200)
    }
  })
}

test "no reply to a stranger, or to a token that has ended, depends on the league's games" {
  set_time_limit(5m)
  two_worlds.run(with_server, worlds => {
    (owls, foxes, match_id) = first_match()
    _ = issue_token(owls.mate.id)
    outsiders = [anonymous(), with_token("stranger", "a guess"), owls.mate.client]
    _ = worlds.secretly(owner: owls.captain.client, outsiders: outsiders, () => {
      _ = bowl(match_id, foxes, owls, 150)
      propose(owls.captain, bowl(match_id, owls, foxes, 90), owls.captain, 1, game_300)
    })

    for outsider in outsiders {
      expect outsider.post("/sheets/1/dispute", "").status() == 401
    }

    worlds.also_get(["/standings?week=1", "/handicaps?week=2"])
  })
}

test "no reply to one bowler depends on another's token" {
  set_time_limit(5m)
  two_worlds.run(with_server, worlds => {
    (owls, foxes, match_id) = first_match()
    (sheet_id, _) = (bowl(match_id, owls, foxes, 90), bowl(match_id, foxes, owls, 150))
    _ = worlds.secretly(
      owner: owls.captain.client,
      outsiders: [foxes.captain.client, owls.mate.client],
      () => issue_token(owls.captain.id),
    )
    for outsider in [foxes.captain, owls.mate] {
      _ = (dispute(outsider, sheet_id), propose(outsider, sheet_id, owls.captain, 1, game_300))
    }

    worlds.also_get(["/handicaps?week=2"])
  })
}

// ## Losing a right

// What the secretary does to a team's captain.
type Change = nothing | new_token | new_captain

fn Change.make(self, team: TestTeam) {
  match self {
    :nothing => {}
    :new_token => expect issue_token(team.captain.id).status() == 201
    :new_captain => expect name_captain(team.id, team.mate).status() == 204
  }
}

fn captains_work() -> List<List<Text?>> {
  test_db.rows("select id, status from sheet order by id")
    + test_db.rows("select id, status from correction order by id")
}

// Six ask for a report at once, and no game can be read until `meanwhile` has returned. At most
// four of them begin, and the rest wait their turn. Returns their statuses.
fn ask_while_held_up(by: Person, path: Str, meanwhile: fn()) -> List<Int> {
  (_, statuses) = tasks.all(
    () => with db.Pool = db.new_pool(), db.Db = test_db.of_scene() {
      db.transaction_no_retry(tx => {
        _ = tx.execute_and_count("lock table game")
        scenarios.wait(2s)
        meanwhile()
      })
    },
    () => {
      scenarios.wait(1s)
      tasks.map_index(6, _ => by.client.get(path).status())
    },
  )
  statuses
}

test "a token that ends while its request is still arriving confirms nothing" {
  with_server(() => {
    (owls, foxes, match_id) = first_match()
    id = submit(owls.captain, match_id, [game(owls.captain, 1, game_300)]).int_at("id")
    thief = foxes.captain.client.with_slow_body(2s)
    statuses = tasks.map_index(2, i => {
      if i == 0 {
        return thief.post("/sheets/{id}/confirm", `{        }`).status()
      }

      scenarios.wait(1s)
      issue_token(foxes.captain.id).status()
    })

    expect statuses == [401, 201]
    expect secretary().get("/sheets/{id}").text_at("status") == "pending"
  })
}

test "a request has the rights that its caller has when it ends, and not when it began" {
  request = each(captains_writes + members_reads.map(path => Request { path }))
  change = each(Change.all)
  with_server(() => {
    foxes = leave_work_for_captain()
    before = captains_work()
    slow = foxes.captain.client.with_slow_body(2s)
    statuses = tasks.map_index(2, i => {
      if i == 0 { return request.send(slow) }
      scenarios.wait(500ms)
      change.make(foxes)
      0
    })

    is_write = request.method == "POST"
    expect statuses[0] == match change {
      :new_token => 401
      :new_captain if is_write => 403
      else => request.status
    }

    expect (captains_work() != before) == (is_write and change is :nothing)
  })
}

test "once the secretary is told that a captain's rights have ended, that captain saves nothing" {
  request = each(captains_writes)
  change = each(Change.new_captain, Change.new_token)
  with_server(() => {
    foxes = leave_work_for_captain()
    seen = race(
      () => {
        _ = request.send(foxes.captain.client)
        captains_work()
      },
      () => {
        change.make(foxes)
        captains_work()
      },
    )

    expect captains_work() == seen[1]
  })
}

test "a report waits its turn, and is refused if its token has ended by then" {
  path = each("/standings", "/handicaps?week=1")
  with_server(() => {
    (owls, _, _) = first_match()
    expect ask_while_held_up(owls.captain, path, () => {}) == List.filled(6, 200)
    statuses = ask_while_held_up(owls.captain, path, () => Change.new_token.make(owls))
    expect statuses.sorted() == [200, 200, 200, 200, 401, 401]
  })
}

// ## Large bodies

const max_body = 262_144

test "a sheet may be as large as the limit, and a larger body gets 413 on the captains' routes" {
  with_server(() => {
    (owls, _, match_id) = first_match(games: 1)
    (ann, al, body) = (owls.captain.client, owls.mate.client, `{"games":[]}`)
    for request in captains_writes {
      too_large = Request { ..request, body: body.pad_end(max_body + 1) }
      expect too_large.send(ann) == 413 and too_large.send(al) == 403
    }

    expect ann.get("/matches/{match_id}").json_at("sheets") == "[]"
    expect ann.post("/matches/{match_id}/sheets", body.pad_end(max_body)).status() == 201
  })
}

test "on every route, too large a body gets 413 or the caller's usual refusal, and saves nothing" {
  set_time_limit(2m)
  pace = each(0s, 2s)
  with_server(() => {
    foxes = leave_work_for_captain()
    callers = [secretary(), foxes.captain.client, foxes.mate.client, anonymous()]
    before = members_reads.map(path => secretary().get(path).body)
    body = `{}`.pad_end(max_body + 1)
    for (routes, statuses) in [
      (members_reads.map(path => "GET {path}"), [413, 413, 413, 401]),
      (captains_writes.map(request => "POST {request.path}"), [403, 413, 403, 401]),
      (secretarys_writes, [413, 403, 403, 401]),
    ] {
      for route in routes {
        (method, path) = route.cut(' ')
        request = Request { method, path: path else panic("a route has a path"), body }
        expect (route, callers.map(by => request.send(by.with_slow_body(pace))))
          == (route, statuses[..])
      }
    }

    expect members_reads.map(path => secretary().get(path).body) == before
  })
}
