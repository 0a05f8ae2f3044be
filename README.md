# league

An HTTP service on Postgres that scores a handicap bowling league. Captains submit games frame by frame, along with any absences, the opposing captain confirms them, and the secretary approves corrections. Averages, handicaps, results and standings are never stored. Each request works them out from the confirmed games, so a correction or a late entry reaches every week that it affects.

## Running it

Postgres 14 or later has to be installed. This serves http://127.0.0.1:8080, on a development database:

    export SECRETARY_TOKEN=$(openssl rand -hex 16)
    stet run

`stet release` writes a build to out/, which runs on the database that DATABASE_URL names. HOST and PORT say where it listens, and HOSTS lists its public names. One database holds one league. A build from before bowlers could change teams won't start on a database that this one has opened, since it would get their results wrong. Stop any that's still serving before anyone is moved.

In a second shell with the same SECRETARY_TOKEN, this plays a match on a new database, and corrects it:

```sh
call() { curl -s -w '\n' -H "Authorization: Bearer $1" -X "$2" "127.0.0.1:8080$3" ${4:+--json} ${4:+"$4"}; }
secretary=$SECRETARY_TOKEN

call $secretary PUT /settings/1 '{"base": 200, "percent": 90}'
call $secretary POST /teams '{"name": "Owls"}'
call $secretary POST /teams '{"name": "Foxes"}'
call $secretary POST /teams/1/bowlers '{"name": "Ann"}'
call $secretary POST /teams/2/bowlers '{"name": "Bo"}'
call $secretary PUT /teams/1/captain '{"bowler_id": 1}'
call $secretary PUT /teams/2/captain '{"bowler_id": 2}'
ann=$(call $secretary POST /bowlers/1/token | cut -d'"' -f4)
bo=$(call $secretary POST /bowlers/2/token | cut -d'"' -f4)
call $secretary POST /matches '{"week": 1, "home_id": 1, "away_id": 2, "bowlers_per_team": 1, "games_per_bowler": 1}'

call $ann POST /matches/1/sheets '{"games": [{"bowler_id": 1, "number": 1,
  "frames": [[10],[7,3],[9,0],[10],[0,8],[8,2],[0,6],[10],[10],[10,8,1]]}]}'
call $bo POST /matches/1/sheets '{"games": [{"bowler_id": 2, "number": 1,
  "frames": [[5,5],[5,5],[5,5],[5,5],[5,5],[5,5],[5,5],[5,5],[5,5],[5,5,5]]}]}'
call $bo POST /sheets/1/confirm
call $ann POST /sheets/2/confirm
call $bo GET '/standings?week=1'    # The Owls win, 167 to 150.

call $bo POST /sheets/1/corrections '{"bowler_id": 1, "number": 1, "reason": "frame 9 was open",
  "frames": [[10],[7,3],[9,0],[10],[0,8],[8,2],[0,6],[10],[9,0],[10,8,1]]}'
call $secretary POST /corrections/1/approve
call $ann GET /matches/1            # Now the Foxes win, 150 to 137.
call $ann GET '/handicaps?week=2'   # Ann's is 56, and Bo's is 45.
```

## Routes

Every route but `/healthz` needs a bearer token. A *sheet* is one team's games and absences for one match.

| Who | Route | What it does |
|-|-|-|
| Secretary | `PUT /settings/:from_week` | Sets the handicap's `base` and `percent`, and `absent_penalty`, `vacancy_score` and `min_bowlers`, from that week on. Any of the last three that's left out keeps the value that held for that week |
| | `POST /teams`, `POST /teams/:id/bowlers` | Adds a team or a bowler |
| | `PUT /teams/:id/captain` | Names one of the team's bowlers its captain |
| | `PUT /bowlers/:id/team` | Moves a bowler to the team in `team_id`, at once. A captain gets 409 `is_captain` until another is named |
| | `POST /bowlers/:id/token` | Issues a bowler's token, and ends their last one |
| | `POST /matches`, `DELETE /matches/:id` | Schedules a match, or cancels one that has no confirmed sheet. While it has a pending sheet, that gets 409 `has_pending_sheet`, unless you add `?discard=true` |
| | `POST /corrections/:id/approve`, `/reject` | Decides a correction |
| Captain | `POST /matches/:id/sheets` | Submits the team's sheet, in place of a pending or disputed one. Beside `games`, it may have `"absences": [{"bowler_id": 3, "number": 1}]` |
| Opposing captain | `POST /sheets/:id/confirm`, `/dispute` | Answers a pending sheet |
| Either captain | `POST /sheets/:id/corrections` | Asks to change or add one game, with `"absent": true` in place of `frames` to make it an absence, or with `"frames": null` to strike either off |
| Anyone in the league | `GET /standings?week=N` | The table and each bowler's contribution. With no week, the latest |
| | `GET /handicaps?week=N` | The average and handicap that each bowler brings to that night |
| | `GET /matches/:id` | A match, its sheets' ids and states, and its result |
| | `GET /sheets/:id`, `GET /corrections/:id` | Games, frame by frame, and absences |
| | `GET /teams`, `/settings`, `/matches`, `/corrections?status=pending` | Lists. For the last two, pass a page's `next` as `after` |

A body may have up to 262,144 bytes. A larger one gets 413, unless its caller is refused first.

A write that's sent again with the same `Idempotency-Key` header gets its first reply, unless it issues a token.

## Rounding, ties, newcomers and missing bowlers

- An average is pins over games, rounded down. A handicap is `percent` of the gap up to `base`, rounded down, and is added to each game. At or above the base it's 0.
- A newcomer has no handicap until they have a confirmed game from an earlier night.
- An absence scores the bowler's average less `absent_penalty`, but not below 0, plus their handicap. A newcomer's absence and an empty place score `vacancy_score`. None of them scores in a game that fewer than `min_bowlers` of the team bowled. They're shown as a bowler's `absent_games` and `absent_points`, and a team's `vacancy_points`.
- A match is decided once both sheets are confirmed. A win is 2 points, and equal totals are 1 each.
- A team that bowled no game has `forfeit` true, and loses whatever the totals. If both forfeit, `winner` is `"none"`, and both lose.
- Teams are ranked by points, and then by total with handicaps. Teams that are level on both share a rank.

## Changing teams

- A bowler who moves keeps their id, token and average. `/teams` and `/handicaps` list them under the new team alone.
- Their old team can put them on a new sheet only if they have a game or absence on one of its pending, disputed or replaced sheets for that match.
- Sheets and corrections that were already sent can still be answered and decided, but nobody ever confirms a sheet that they sent. A correction may still name the bowler if its sheet has or once had a game or absence of theirs, or if one of that team's earlier sheets for the match has.
- What they scored stays with the team that they scored it for. The standings give them a row under their present team, and under any other for which they have a game or absence in a decided match, up to the week asked for. A row covers that team's matches alone, but its `average` covers their games for every team. Rows go by bowler id.

NOTES.md has the finer rules.

## Large leagues and crowds

With 40 teams of ten after 520 weeks, `/standings` or `/handicaps` is always answered if it's asked alone. **On four cores with 1 GB of memory, a crowd of 10 at once is answered in full.** In a larger one, a request may get 429, 503 or 504, and can be sent again.

Those two reports take turns. A server works on four at a time, or fewer if it hasn't a core and 256 MB for each. One that has waited 25 s gets 503 `busy`, and one that isn't finished after 30 s gets 504. Other routes don't wait for them.

Under `stet run` on four cores, that league's standings took about 2 s alone, and its handicaps under 1 s. Twenty requests at once for the standings were all answered in about 14 s, and of 40, about 30 were. The server stayed under 450 MB. With 40 teams of five after 52 weeks, the standings took about 60 ms.

## What's proved and what's tested

The numbers are those of the rules in NOTES.md.

**Proved,** within the limits under "Where the proofs stop":
- The scorer accepts a game exactly if it can be bowled, and its score is the one that the ball-by-ball rules give (1).
- A bowler's average for a night comes from just their own games of earlier weeks, in whatever order those come (2). Absences and empty places never change it (8).
- A week uses the latest settings that have begun. A handicap is the rounded-down share of the gap, and never puts a lower average ahead of a higher one. Each bowler in a night's list is shown with that average and handicap.
- Absences and empty places score as described above, from that night's settings and games and the bowler's earlier games (9). An absence never scores below 0. If the bowler has an average, it never scores more than bowling that average would.
- A team's total in a match is its bowlers' pins, handicaps and absences, plus its empty places. Unless a team forfeits, the higher total wins, at home or away (6).
- A team forfeits exactly if it bowled no game. Its total is then 0, and it takes a loss. Its opponent wins, unless it forfeits too.
- The standings list each team once, with the wins, ties, losses, points, total and vacancy points that its results give. Its rank is one more than the number of teams that are ahead on points and then on total, and it's listed below those.
- Under a team, there's one row for each present bowler, one for each other bowler who has a game or absence in its decided matches, and no more. A row adds up what they scored for that team, and shows their average over all teams.
- A team's rows and its vacancy points add up to its total (11). This assumes that the league's list of bowlers has each of them once, which the database's keys see to.
- In working out results, points and totals, it makes no difference which team a bowler is on now (part of 10).
- Every route but `/healthz` requires a signed-in caller (part of 7). Every route that writes requires the secretary's role, apart from submitting, confirming, disputing and asking for a correction (part of 4).

**Where the proofs stop.**
- They take what's read from the database as right. SQL picks the confirmed games, adds up each bowler's games and pins for a night, leaves absences out of those sums, credits them to a team, and picks the matches that were decided by the week asked for. All of that is only tested. So it isn't proved that unconfirmed games never count (2), that a correction reaches every later week (5), or that scores stay with the old team after a move (10).
- Telling which of a night's games a bowler bowled or missed is only tested. What absences and empty places score depends on it.
- They don't cover who is calling. That the secretary alone gets the secretary's role is only tested. That captains never confirm their own sheets (3), and can't change a confirmed game (4), is checked by the database.
- They don't see which week or rows a route passes to the proved code, or the JSON that's read and sent.
- They don't rule out a request that fails with a panic, except in checking and scoring a game.

**Checked by the database** at each commit, whichever route or program writes, and tested:
- A game has ten frames that can be bowled, its score is the one that they give, and neither changes (1). Scores that were saved before this check was added weren't checked again.
- An absence is saved with no score and no frames, and never gains a score. The rules below hold for it as for a game, and nobody has both in one game.
- A sheet comes from its team's captain, for one of the team's matches. It has only that match's games, and no more bowlers in a game than the match allows. When a game is saved, its bowler is on that team, or one of the team's sheets for that match already has or once had a game of theirs.
- A sheet's games are saved with it, and none is added or removed while it's pending. Only the opposing captain confirms it, and never the bowler who submitted it (3).
- A pending or confirmed sheet is never deleted, by itself or with its match (13). Discarding one marks it as replaced first, and it's only tested that this happens just when the secretary asks.
- A correction comes from a captain of the match, and its old and new games are of the sheet, the bowler and the game number that it names. It's never edited or deleted, and is decided once (4).
- A confirmed game changes only by an approved correction, and an approval always makes its change (4). The database doesn't know who approved.
- A team has one match a week, and its captain is one of its present bowlers.

**Only tested:**
- The SQL described above, and that a correction is as if the game had been right all along (2, 5, 8, 9). Twenty-four random seasons are entered in any order, with disputed and replaced sheets, absences, empty places, forfeits, and approved, rejected and stale corrections. In eight of them, bowlers keep changing teams (10, 11). After each sheet, every field of the standings, the handicaps and the matches' results is compared with the plain model in src/model.tests.
- That a team can send any of its sheets again, after random moves, new captains and disputes (12).
- That a number which is left out of a week's settings changes for no week, over random requests (14).
- That the frames which are saved are the ones that were sent, and that a stale correction is refused.
- That a team's rows go by bowler id.
- That a database from before absences, or from before moves, opens with the same totals.
- Telling whose token a request has and what their role is, and which captain may call each of the captains' routes.
- That a token which has ended, or a captain who has been replaced, can't finish a request that had begun, or get a report that was waiting its turn, and can't hold the secretary off with a flood of requests (7).
- That too large a body is refused on every route, and saves nothing.
- That a new captain can finish a match, even if the last one used up their quotas.
- That no reply to an outsider depends on the league's games (7), and that no reply to one bowler depends on another's token.
- Requests that race, including a move against a sheet or a new captain, a cancellation against a sheet, and an approval whose reply is lost.
- That the league under "Large leagues and crowds" gets its reports, and that a crowd never gets 500, even from one core with 512 MB. test/large_league.py does that on the built server. slow/crowds.py has crowds of 20 and 40, and is run by hand.
