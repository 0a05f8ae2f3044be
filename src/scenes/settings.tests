// The settings for handicaps and for missing bowlers.
import server/scenarios { Reply }
import ../league
import ../main { with_server }
import ../scoring
import ./helpers {
  add_match, add_team, bowl_night, fields, outcome, put_absence_settings, put_settings, race,
  secretary, usual_handicaps,
}

with scenarios

// Few weeks, so that settings often meet.
type EarlyWeek = Int where 1 <= it <= 4

data SentSettings {
  from_week: EarlyWeek,
  absent_penalty: scoring.Score?,
  vacancy_score: scoring.Score?,
  min_bowlers: league.LineupSize?,
}

// The numbers for missing bowlers in each of the listed settings, after its week.
fn missing_bowler_settings() -> List<Text> {
  List.filled_by(secretary().get("/settings").int_at("settings.size"), at => {
    fields("/settings", "settings.{at}", "from_week absent_penalty vacancy_score min_bowlers")
  })
}

// The settings that each of the first five weeks is played under, which is none before any begin.
fn settings_in_force() -> List<Reply?> {
  [1, 2, 3, 4, 5].map(week => {
    night = secretary().get("/handicaps?week={week}")
    if night.status() == 409 { none } else { some(night) }
  })
}

test "a match needs settings for its week" {
  with_server(() => {
    (owls, foxes) = (add_team("Owls"), add_team("Foxes"))
    expect put_settings(2, 200, 101).status() == 400 and put_settings(2, 301, 90).status() == 400
    expect put_settings(2, 200, 90).status() == 204 and put_settings(2, 210, 80).status() == 204
    expect owls.mate.client.get("/settings").json_at("settings")
      == `[{"from_week":2,"base":210,"percent":80,"absent_penalty":10,"vacancy_score":0,"min_bowlers":1}]`
    expect add_match(1, owls, foxes).status() == 409
    expect add_match(3, owls, foxes).status() == 201
  })
}

test "the settings for missing bowlers have limits, and can be left out but can't be null" {
  with_server(() => {
    expect put_absence_settings(1, 0, 300, 10).status() == 204
    for (penalty, vacancy_score, min_bowlers) in [
      (-1, 0, 1),
      (301, 0, 1),
      (0, -1, 1),
      (0, 301, 1),
      (0, 0, 0),
      (0, 0, 11),
    ] {
      expect put_absence_settings(1, penalty, vacancy_score, min_bowlers).status() == 400
    }

    for body in [
      `{"base":200}`,
      `{"percent":90}`,
      `{"base":200,"percent":90,"absent_penalty":null}`,
      `{"base":200,"percent":90,"vacancy_score":null}`,
      `{"base":200,"percent":90,"min_bowlers":null}`,
    ] {
      expect secretary().put("/settings/1", body).status() == 400
    }

    expect secretary().get("/handicaps?week=2").json_at("settings")
      == `{"from_week":1,"base":200,"percent":90,"absent_penalty":0,"vacancy_score":300,"min_bowlers":10}`
    expect put_settings(1, 200, 90).status() == 204
    expect secretary().get("/settings").json_at("settings")
      == `[{"from_week":1,"base":200,"percent":90,"absent_penalty":0,"vacancy_score":300,"min_bowlers":10}]`
  })
}

test "numbers that are left out of a week's settings are kept, and saved as that week's own" {
  with_server(() => {
    (owls, foxes) = (add_team("Owls"), add_team("Foxes"))
    _ = put_settings(1, 200, 90)
    expect missing_bowler_settings() == ["1 10 0 1"]
    body = usual_handicaps().put("absent_penalty", 20).put("vacancy_score", 120).finish()
    expect secretary().put("/settings/5", body).status() == 204
    id = add_match(5, owls, foxes, games: 1).int_at("id")
    _ = bowl_night(id, owls, foxes, [(owls.captain, [90])])
    _ = bowl_night(id, foxes, owls, [(foxes.captain, [90]), (foxes.mate, [90])])
    expect outcome(id) == ("home", 210, 180)
    expect put_settings(5, 200, 90).status() == 204 and outcome(id) == ("home", 210, 180)

    _ = (put_settings(10, 200, 50), put_settings(3, 200, 50))
    expect missing_bowler_settings() == ["1 10 0 1", "3 10 0 1", "5 20 120 1", "10 20 120 1"]
    _ = secretary().put("/settings/5", usual_handicaps().put("vacancy_score", 0).finish())
    expect missing_bowler_settings() == ["1 10 0 1", "3 10 0 1", "5 20 0 1", "10 20 120 1"]
    expect outcome(id) == ("away", 90, 180)
  })
}

test "two numbers that are sent for one week at once are both kept" {
  week = each(1, 2)
  with_server(() => {
    _ = put_settings(1, 200, 90)
    bodies =
      ["absent_penalty", "vacancy_score"].map(name => usual_handicaps().put(name, 50).finish())
    statuses = race(
      () => secretary().put("/settings/{week}", bodies[0]).status(),
      () => secretary().put("/settings/{week}", bodies[1]).status(),
    )

    expect statuses == [204, 204] and missing_bowler_settings()[week - 1] == "{week} 50 50 1"
  })
}

test "a number that's left out changes for no week that had settings" (
  all_sent: [SentSettings; 5],
) {
  set_time_limit(2m)
  with_server(() => {
    var before = settings_in_force()
    for sent in all_sent {
      numbers: List<(Str, Int?, Int)> = [
        ("absent_penalty", sent.absent_penalty.map(n => Int(n)), 10),
        ("vacancy_score", sent.vacancy_score.map(n => Int(n)), 0),
        ("min_bowlers", sent.min_bowlers.map(n => Int(n)), 1),
      ]
      var body = usual_handicaps()
      for (name, number, _) in numbers {
        if number is some(given) { body = body.put(name, given) }
      }

      expect secretary().put("/settings/{sent.from_week}", body.finish()).status() == 204
      after = settings_in_force()
      for (name, number, at_first) in numbers {
        for at, night in after {
          now = night?.int_at("settings.{name}") else continue
          was = before[at]?.int_at("settings.{name}") else at_first
          is_reached = night?.int_at("settings.from_week") == sent.from_week
          expect now == if is_reached { number else was } else { was }
        }
      }

      expect after[sent.from_week - 1]?.int_at("settings.from_week") == sent.from_week
      before = after
    }
  })
}
