// Random seasons on the server, each compared with the plain model in ../model.tests.
import json
import random { Rng }
import server/scenarios
import ../main { with_server }
import ../model { Model }
import ./helpers {
  Person, TestTeam, absence, add_bowler, add_match, add_team, approve, confirm, dispute, game,
  game_150, game_167, game_300, game_90, move_to, propose, propose_absence, reject, secretary,
  submit,
}

with scenarios

// Compares every report, whole, with the model's. Week 5 is the one after the season.
fn expect_reports(right: Model) {
  for week in 1..=4 {
    expect secretary().get("/standings?week={week}").body == right.standings_json(week)
  }

  for week in 1..=5 {
    expect secretary().get("/handicaps?week={week}").body == right.handicaps_json(week)
  }

  for fixture in right.matches {
    expect secretary().get("/matches/{fixture.id}").json_at("result") == right.result_json(fixture)
  }
}

fn expect_games(right: Model, sheet: model.Sheet) {
  shown = secretary().get("/sheets/{sheet.id}")
  expect shown.json_at("games") == right.games_json(sheet)
  expect shown.json_at("absences") == right.absences_json(sheet)
}

// What a sheet or a correction has for one bowler's game.
type Entry = bowled(model.Game) | missed(model.Slot) | nothing

// A correction that's waiting for the secretary.
data Asked { id: Int, slot: model.Slot, entry: Entry, is_stale: Bool = false }

// A season on the server, beside the model of what it should show. In a close one, all games score
// the same, so that matches are tied and teams are level. `ever_filled` has each slot that has, or
// once had, a game or an absence on any sheet, whatever became of it.
type Season {
  rng: Rng,
  is_close: Bool,
  has_moves: Bool,
  places: Int,
  clubs: List<TestTeam> = [],
  people: List<Person> = [],
  ever_filled: List<model.Slot> = [],
  asked: List<Asked> = [],
  right: Model = Model {},
}

fn Season.enter(edit self, entry: Entry) {
  match entry {
    :bowled(one) => {
      @right.games.push(one)
      @ever_filled.push(one.slot())
    }
    :missed(slot) => {
      @right.absences.push(slot)
      @ever_filled.push(slot)
    }
    :nothing => {}
  }
}

// A sheet that a team has to send.
data Owed { week: Int, match_id: Int, team: TestTeam, opponents: TestTeam }

fn Season.add_club(edit self, name: Str) {
  club = add_team(name)
  @right.teams.push(model.Team { id: club.id, name })
  var lineup: List<Person> = [club.captain, club.mate]
  if @places == 3 { lineup.push(add_bowler(club.id, "{name} third")) }
  for at, person in lineup {
    role = ["captain", "mate", "third"][at]
    @right.bowlers.push(model.Bowler { id: person.id, team: club.id, name: "{name} {role}" })
  }

  @people.append(lineup)
  @clubs.push(club)
}

fn Season.set(edit self, settings: model.Settings) {
  body = json.object()
    .put("base", settings.base)
    .put("percent", settings.percent)
    .put("absent_penalty", settings.absent_penalty)
    .put("vacancy_score", settings.vacancy_score)
    .put("min_bowlers", settings.min_bowlers)
    .finish()
  expect secretary().put("/settings/{settings.from_week}", body).status() == 204
  @right.settings.push(settings)
}

fn Season.roster(self, team_id: Int) -> List<Person> {
  @people.filter(person => @right.bowlers_of(team_id).any(each => each.id == person.id))
}

// A team has one match a week, so the week says which.
fn Season.may_name(self, bowler: Person, team_id: Int, week: Int) -> Bool {
  @roster(team_id).any(each => each.id == bowler.id)
    or @ever_filled.any(slot => (slot.week, slot.team, slot.bowler) == (week, team_id, bowler.id))
}

// As many of the bowlers whom the team may name as there are places for.
fn Season.lineup(edit self, team_id: Int, week: Int) -> List<Person> {
  var lineup = @people.filter(person => @may_name(person, team_id, week))
  @rng.shuffle(edit lineup)
  lineup.truncate(@places)
  lineup
}

// Any bowler is sent to any team, which may be their own.
fn Season.move_at_random(edit self) {
  (at, team_id) = (@rng.below(@people.size), @clubs[@rng.below(@clubs.size)].id)
  reply = move_to(team_id, @people[at])
  is_captain = @clubs.any(club => club.captain.id == @people[at].id)
  if is_captain and team_id != @right.bowlers[at].team {
    expect reply.text_at("code") == "is_captain"
  } else {
    expect reply.status() == 204
    @right.bowlers[at].team = team_id
  }
}

fn Season.set_at_random(edit self, from_week: Int) {
  settings = model.Settings {
    from_week,
    base: @rng.below(301),
    percent: @rng.below(101),
    absent_penalty: @rng.below(301),
    vacancy_score: @rng.below(301),
    min_bowlers: 1 + @rng.below(@places),
  }

  @set(settings)
}

// Returns the sheets that four teams owe for four weeks, in a random order.
fn Season.schedule(edit self) -> List<Owed> {
  for name in ["Owls", "Foxes", "Bears", "Hares"] { @add_club(name) }
  @set(model.Settings { from_week: 1, base: 200, percent: 90, vacancy_score: 150 })
  @set(model.Settings {
    from_week: 3,
    base: 170,
    percent: 75,
    absent_penalty: 60,
    vacancy_score: 110,
    min_bowlers: 2,
  })

  var owed = List<Owed>()
  for at, pair in [(0, 1), (2, 3), (0, 2), (1, 3), (3, 0), (2, 1), (1, 0), (3, 2)] {
    (week, home, away) = (at / 2 + 1, @clubs[pair.0], @clubs[pair.1])
    match_id = add_match(week, home, away, @places).int_at("id")
    @right.matches.push(model.Match {
      id: match_id,
      week,
      home: home.id,
      away: away.id,
      places: @places,
      games: 2,
    })

    owed.push(Owed { week, match_id, team: home, opponents: away })
    owed.push(Owed { week, match_id, team: away, opponents: home })
  }

  @rng.shuffle(edit owed)
  owed
}

// One game in eight is none, as when a bowler sits it out.
fn Season.random_game(edit self, slot: model.Slot) -> model.Game? {
  pins = @rng.below(10)
  (frames, score): (Text, Int) = match @rng.below(8) {
    0 => return none
    _ if @is_close => (game_150, 150)
    1 => (game_300, 300)
    2 => (game_167, 167)
    3 => (game_150, 150)
    else => (game_90.replace("9", "{pins}"), 10 * pins)
  }

  model.Slot { week, team, bowler, number } = slot
  model.Game { week, team, bowler, number, score, frames }
}

// Absences are rarer in a close season, since they part teams that would be level.
fn Season.random_entry(edit self, slot: model.Slot) -> Entry {
  if @rng.below(if @is_close { 16 } else { 5 }) == 0 { return :missed(slot) }
  :bowled(@random_game(slot) else return :nothing)
}

// Returns the sheet's id and its entries. One sheet in ten is a forfeit, which may have absences.
fn Season.submit_sheet(edit self, owed: Owed) -> (Int, List<Entry>) {
  var games = List<Text>(), absences = List<Text>(), entries = List<Entry>()
  is_forfeit = @rng.below(10) == 0
  for bowler in @lineup(owed.team.id, owed.week) {
    for number in 1..=2 {
      slot = model.Slot { week: owed.week, team: owed.team.id, bowler: bowler.id, number }
      entry = @random_entry(slot)
      match entry {
        :bowled(one) if not is_forfeit => games.push(game(bowler, number, one.frames))
        :missed(_) => absences.push(absence(bowler, number))
        else => continue
      }

      entries.push(entry)
      @ever_filled.push(slot)
    }
  }

  (submit(owed.team.captain, owed.match_id, games, absences).int_at("id"), entries)
}

fn Season.name_a_stranger(edit self, owed: Owed) {
  strangers = @people.filter(person => not @may_name(person, owed.team.id, owed.week))
  stranger = @rng.choice(strangers) else return
  refusal = submit(owed.team.captain, owed.match_id, [], [absence(stranger, 1)])
  expect refusal.text_at("code") == "not_on_team"
}

// Up to two wrong sheets come first, and are disputed or replaced. Of the last ones, one in five is
// never confirmed. A bowler may move while any of them is pending.
fn Season.enter_sheet(edit self, owed: Owed) {
  for tries_left in reverse 0..=@rng.below(3) {
    if @has_moves { @name_a_stranger(owed) }
    (id, entries) = @submit_sheet(owed)
    if @has_moves { @move_at_random() }
    if tries_left == 0 and @rng.below(5) > 0 {
      expect confirm(owed.opponents.captain, id).status() == 200
      @right.sheets.push(model.Sheet { id, week: owed.week, team: owed.team.id })
      for entry in entries { @enter(entry) }
    } else if @rng.below(2) == 0 {
      expect dispute(owed.opponents.captain, id).status() == 200
    }
  }
}

fn Season.ask_for_correction(edit self) {
  sheet = @rng.choice(@right.sheets) else return
  team = @clubs.first_where(each => each.id == sheet.team) else panic("no such team")
  allowed = @people.filter(person => @may_name(person, sheet.team, sheet.week))
  if @rng.choice(@people) is some(anyone) and not @may_name(anyone, sheet.team, sheet.week) {
    expect propose_absence(team.captain, sheet.id, anyone, 1).text_at("code") == "not_on_team"
  }

  (bowler, number) = (allowed[@rng.below(allowed.size)], 1 + @rng.below(2))
  slot = model.Slot { week: sheet.week, team: sheet.team, bowler: bowler.id, number }

  // One time in three, it's asked for twice, so that one of the two may go stale.
  for _ in 0..1 + Int(@rng.below(3) == 0) {
    entry = @random_entry(slot)
    reply = match entry {
      :bowled(one) => propose(team.captain, sheet.id, bowler, number, one.frames)
      :missed(_) => propose_absence(team.captain, sheet.id, bowler, number)
      :nothing => propose(team.captain, sheet.id, bowler, number, "null")
    }

    if entry is :nothing and not @right.is_taken(slot) {
      expect reply.text_at("code") == "no_such_game"
    } else {
      @asked.push(Asked { id: reply.int_at("id"), slot, entry })
    }
  }
}

fn Season.would_crowd(self, slot: model.Slot) -> Bool {
  not @right.is_taken(slot) and @right.places_taken(slot.team, slot.week, slot.number) == @places
}

// The secretary takes any waiting correction, and rejects one in four.
fn Season.decide_correction(edit self) {
  if @asked.is_empty() { return }
  asked = @asked.remove(@rng.below(@asked.size))
  if @rng.below(4) == 0 {
    expect reject(asked.id).text_at("status") == "rejected"
  } else if asked.is_stale {
    expect approve(asked.id).text_at("code") == "stale"
  } else if @would_crowd(asked.slot) {
    expect approve(asked.id).contains("more bowlers than this match allows")
  } else {
    expect approve(asked.id).text_at("status") == "approved"
    @right.games.retain(each => each.slot() != asked.slot)
    @right.absences.retain(each => each != asked.slot)
    @enter(asked.entry)
    for edit other in @asked {
      if other.slot == asked.slot { other.is_stale = true }
    }
  }
}

test "a season that's entered in any order and corrected is as if it had been right all along" {
  set_time_limit(5m)
  seed = each(0..24)
  with_server(() => {
    var season = Season {
      rng: random.new(seed),
      is_close: seed is 12..=15,
      has_moves: seed >= 16,
      places: if seed < 8 or seed >= 20 { 3 } else { 2 },
    }

    for owed in season.schedule() {
      season.enter_sheet(owed)
      season.ask_for_correction()
      season.decide_correction()
      expect_reports(season.right)
    }

    // New settings reach back to a week that has been played, and no further.
    season.set_at_random(1 + season.rng.below(4))
    expect_reports(season.right)
    for sheet in season.right.sheets { expect_games(season.right, sheet) }
  })
}
