// The routes for results, handicaps and standings, which are worked out from the games that are
// confirmed when they're asked for. report_rows.stet reads those, and turns.stet queues a crowd.
import error
import format
import json { Json }
import server/db { Tx }
import server/http
import server/verbs { Verbs }
import ./access { Member }
import ./handicap_table { HandicapList, handicap_list }
import ./handicaps { History }
import ./league { Week }
import ./report_rows
import ./results { MatchResult }
import ./schedule { Match, pairing_of }
import ./sheets { Sheet }
import ./standings_table { Table }
import ./turns

pub fn add_routes(edit router: http.Router<access.Identity>) {
  // These read every earlier week, so their work grows with the league. A request that runs out of
  // CPU time gets 500, so they have more of it than they can use before they time out, with 504.
  router.with(http.Options { time_limit: 30s, cpu: 60s }, group => {
    group.query("GET /matches/:id", show_match)
    group.read("GET /handicaps", list_handicaps)
    group.read("GET /standings", show_standings)
  })
}

// ## A match

data MatchView { fixture: format.Flat<Match>, sheets: List<Sheet>, result: MatchResult? }
MatchView is Json { writes_null = true }

fn show_match(_: Member, edit tx: Tx, id: Int) -> MatchView {
  fixture = error.found(tx.find<Match>(access.matches(), id))
  MatchView {
    fixture: format.Flat(fixture),
    sheets: tx.all<Sheet>("select * from {access.sheets()} where match_id = {id} order by id"),
    result: result_if_decided(edit tx, fixture),
  }
}

fn result_if_decided(edit tx: Tx, fixture: Match) -> MatchResult? {
  history = History(try report_rows.read_match(edit tx, fixture))
  results.result_of(history, pairing_of(fixture, schedule.all_settings(edit tx)))
}

// ## A night's handicaps

data ForWeek is http.Query { week: Week }

fn list_handicaps(member: Member, request: http.Request, asked: ForWeek) -> HandicapList {
  turns.run_report(
    member,
    request,
    tx => report_rows.read_night(edit tx, asked.week),
    night => handicap_list(night.bowlers, History(night.series), night.settings, asked.week),
  )
}

// ## Standings

data AsOf is http.Query { week: Week? = none }

fn show_standings(member: Member, request: http.Request, as_of: AsOf) -> Table {
  through = as_of.week else league.max_week
  turns.run_report(
    member,
    request,
    tx => report_rows.read_season(edit tx, through),
    season => season.table(),
  )
}
