// A scene is a test that runs the real server beside a database, on a simulated network and clock.
// This file starts the server for them all, and has the scenes about starting it. scenes/ has the
// others, in a file for each subject, and scenes/helpers.tests has what they share.
import sql
import server/db { Schema }
import server/scenarios { anonymous }
import server/test_db
import ./scenes/helpers {
  Person, approve, fields, move_to, name_captain, outcome, propose_absence, rosters, rows_of,
  secretary, sign_in, table_as_of,
}

with scenarios

pub const secretary_token: Str = "the secretary's token for tests"

// The server runs the steps that come after `steps` as it starts.
fn with_database(steps: [db.Step], inserts: [Sql], scene: fn()) {
  test_db.run(main, steps, settings: ["SECRETARY_TOKEN={secretary_token}"], inserts: inserts, scene)
}

pub fn with_server(scene: fn()) { with_database(database.Migrations.steps, [], scene) }

// ## Starting

test "the server doesn't start without a secretary's token of at least 16 bytes" {
  variables = each("", "SECRETARY_TOKEN={"x".repeat(15)}")
  test_db.run(main, database.Migrations.steps, autostart: false, () => {
    ended = scenarios.run_command(variables)
    expect ended.exit_code == 2 and ended.stderr.contains("SECRETARY_TOKEN")
  })
}

test "a token of 16 bytes is enough to start, and the health check needs none" {
  test_db.run(
    main,
    database.Migrations.steps,
    settings: ["SECRETARY_TOKEN={"x".repeat(16)}"],
    () => { expect anonymous().get("/healthz").status() == 200 },
  )
}

// ## Older databases

// A build from before absences had run the steps up to "settings_for_missing_bowlers", and one from
// before moves those up to "sheet_outlasts_its_authors_move". These are the positions of those two
// in Migrations.steps, which never change, since new steps go at the end.
const steps_before_absences = 38
const steps_before_moves = 44

// The Owls were a bowler short in week 1, and both sheets were empty in week 2.
const older_league: List<Sql> = [
  """
    insert into team (id, name) values (1, 'Owls'), (2, 'Foxes');
    insert into bowler (id, team_id, name) values (1, 1, 'Ann'), (2, 2, 'Bo'), (3, 2, 'Bea');
    update team set captain_id = id;
    insert into settings values (1, 200, 90);
    insert into match values (1, 1, 1, 2, 2, 1), (2, 2, 1, 2, 2, 1);
    with sheets as (
      insert into sheet (id, match_id, team_id, submitted_by)
      values (1, 1, 1, 1), (2, 1, 2, 2), (3, 2, 1, 1), (4, 2, 2, 2)),
    games as (
      insert into game (sheet_id, bowler_id, number, score, is_current)
      select team_id, id, 1, 90, true from bowler returning id)
    insert into frame select id, generate_series(1, 10), array[9, 0] from games
    """,
  "update sheet set status = 'confirmed', answered_by = 3 - team_id",
]

test "a league from before absences keeps its results, but two forfeits are now two losses" {
  with_database(database.Migrations.steps[..steps_before_absences], older_league, () => {
    expect fields("/settings", "settings.0", "absent_penalty vacancy_score min_bowlers") == "10 0 1"
    expect secretary().get("/sheets/1").json_at("absences") == "[]"
    expect [1, 2].map(outcome) == [("away", 90, 180), ("none", 0, 0)]
    expect table_as_of(2) == ["1. Foxes 1-0-1, 2 points, 180", "2. Owls 0-0-2, 0 points, 90"]

    ann = sign_in(1, "Ann")
    expect approve(propose_absence(ann, 1, ann, 1).int_at("id")).status() == 200
    expect outcome(1) == ("away", 0, 180)
  })
}

test "a league from before moves keeps its standings, and its bowlers can move" {
  with_database(database.Migrations.steps[..steps_before_moves], older_league, () => {
    table: List<Text> = ["1. Foxes 1-0-1, 2 points, 180", "2. Owls 0-0-2, 0 points, 90"]
    expect table_as_of(2) == table

    // Bo sent the Foxes' sheets.
    (bo, bea) = (Person { id: 2, client: anonymous() }, Person { id: 3, client: anonymous() })
    expect name_captain(2, bea).status() == 204 and move_to(1, bo).status() == 204
    expect rosters() == ["Ann, Bo", "Bea"] and table_as_of(2) == table
    expect rows_of(bo, 2, "total average") == ["Foxes 90 90", "Owls 0 90"]
  })
}
