# league

This is an HTTP service that scores a handicap bowling league, and keeps its data in Postgres. A handicap is extra points that help weaker bowlers, and it comes from each bowler's average on earlier nights.

The league's secretary enters the teams and schedules the matches. After a match, each captain submits a *sheet*, which has the team's games, frame by frame, and any absences. The games count once the opposing captain confirms the sheet. After that they change only by a correction, which the secretary has to approve. Anyone in the league can see the standings as of any week.

Averages, handicaps, results and standings are never stored. Each request works them out from the confirmed games, so a correction or a late entry reaches every week that it affects.

## Trying it

You need Stet, Postgres 14 or later, and curl 7.82 or later. This serves http://127.0.0.1:8080, on a development database that Stet starts for you:

```sh
SECRETARY_TOKEN=just-for-trying-it-out stet run
```

Once it's listening, paste this into a second shell. It plays a match between two teams of one, and then corrects a game. Its ids are those of a new database, so it works as shown only the first time.

```sh
call() { curl -s -w '\n' -H "Authorization: Bearer $1" -X "$2" "127.0.0.1:8080$3" ${4:+--json} ${4:+"$4"}; }
secretary=just-for-trying-it-out

call $secretary PUT /settings/1 '{"base": 200, "percent": 90}'
call $secretary POST /teams '{"name": "Owls"}'
call $secretary POST /teams '{"name": "Foxes"}'
call $secretary POST /teams/1/bowlers '{"name": "Ann"}'
call $secretary POST /teams/2/bowlers '{"name": "Bo"}'
call $secretary PUT /teams/1/captain '{"bowler_id": 1}'
call $secretary PUT /teams/2/captain '{"bowler_id": 2}'
ann=$(call $secretary POST /bowlers/1/token | cut -d'"' -f4)
bo=$(call $secretary POST /bowlers/2/token | cut -d'"' -f4)
call $secretary POST /matches '{"week": 1, "home_id": 1, "away_id": 2, "bowlers_per_team": 1, "games_per_bowler": 1}'

call $ann POST /matches/1/sheets '{"games": [{"bowler_id": 1, "number": 1,
  "frames": [[10],[7,3],[9,0],[10],[0,8],[8,2],[0,6],[10],[10],[10,8,1]]}]}'
call $bo POST /matches/1/sheets '{"games": [{"bowler_id": 2, "number": 1,
  "frames": [[5,5],[5,5],[5,5],[5,5],[5,5],[5,5],[5,5],[5,5],[5,5],[5,5,5]]}]}'
call $bo POST /sheets/1/confirm
call $ann POST /sheets/2/confirm
call $bo GET '/standings?week=1'    # The Owls win, 167 to 150.

call $bo POST /sheets/1/corrections '{"bowler_id": 1, "number": 1, "reason": "frame 9 was open",
  "frames": [[10],[7,3],[9,0],[10],[0,8],[8,2],[0,6],[10],[9,0],[10,8,1]]}'
call $secretary POST /corrections/1/approve
call $ann GET /matches/1            # Now the Foxes win, 150 to 137.
call $ann GET '/handicaps?week=2'   # Ann's is 56, and Bo's is 45.
```

## Running it for a league

`stet release` writes a build to out/, which reads these environment variables:

- SECRETARY_TOKEN is the secretary's token, and the server won't start unless it has at least 16 bytes. Make one with `openssl rand -hex 16`.
- DATABASE_URL names the database. One database holds one league, and several copies of the server may share it.
- HOST and PORT say where it listens, and HOSTS lists its public names.

The server brings an older database up to date as it starts. A build from before bowlers could change teams won't start on a database that this one has opened, since it would get their results wrong. Stop any such build that's still serving before anyone is moved.

Restoring a backup revives any token that was replaced since the backup was made, so the secretary should issue those again.

## Routes

Every route but `GET /healthz` needs a bearer token.

| Who may call it | Route | What it does |
|-|-|-|
| The secretary | `PUT /settings/:from_week` | Sets how handicaps and absences are scored |
| | `POST /teams` | Adds a team |
| | `POST /teams/:id/bowlers` | Adds a bowler |
| | `PUT /teams/:id/captain` | Names a captain |
| | `PUT /bowlers/:id/team` | Moves a bowler to another team |
| | `POST /bowlers/:id/token` | Issues a bowler's token |
| | `POST /matches` | Schedules a match |
| | `DELETE /matches/:id` | Cancels a match |
| | `POST /corrections/:id/approve`, `/reject` | Decides a correction |
| Either captain of the match | `POST /matches/:id/sheets` | Submits their own team's sheet |
| | `POST /sheets/:id/corrections` | Asks for a correction |
| The opposing captain | `POST /sheets/:id/confirm`, `/dispute` | Answers a pending sheet |
| Anyone in the league | `GET /standings?week=N` | Shows the table, with each bowler's contribution |
| | `GET /handicaps?week=N` | Shows each bowler's average and handicap for that night |
| | `GET /matches/:id` | Shows a match, its sheets and its result |
| | `GET /sheets/:id`, `/corrections/:id` | Shows games, frame by frame, and absences |
| | `GET /teams`, `/settings`, `/matches`, `/corrections` | Lists them |

**Settings** hold from the week that's named until the next week that has its own. They need the handicap's `base` and `percent`. They may also have `absent_penalty`, `vacancy_score` and `min_bowlers`, and any of those that's left out keeps the value that held for that week.

**Captains and tokens.** A team's captain has to be one of its bowlers. Issuing a token ends that bowler's last one.

**Sheets.** Beside its `games`, a sheet may have `"absences": [{"bowler_id": 3, "number": 1}]`. A captain can send another sheet in place of one that's pending or disputed.

**Corrections.** A correction changes or adds one game on a confirmed sheet. Send `"absent": true` in place of `frames` to make it an absence, or `"frames": null` to strike a game or an absence off.

**Canceling.** A match that has a confirmed sheet can't be canceled. One that has a pending sheet gets 409 `has_pending_sheet`, unless you add `?discard=true`, which erases that sheet.

**Lists.** `/matches` and `/corrections` come in pages. To get the following page, pass a page's `next` as `after`. `/corrections?status=pending` lists just those that are waiting, and `approved` and `rejected` work too.

**Sending a write again.** If a write has an `Idempotency-Key` header, sending it again with the same key gets the first reply, and saves nothing more. A different request with that key gets 409 `key_reused`.

## Limits

- An `Idempotency-Key` is kept for a day, and covers only a write that succeeded. A repeat that comes later, or follows a refusal, is carried out as a new request. A key never covers issuing a token, so each repeat issues another.
- `/standings` gives the latest table if you name no week. It does the same if `week` is empty or its name is misspelled, and the reply doesn't say which week it's for.
- A week's settings can be overwritten, but not removed.
- Teams and bowlers can't be renamed or removed.
- A request's body may have up to 262,144 bytes. A larger one gets 413, unless its caller is refused first.

## How a match is scored

- Games use ordinary ten-pin scoring.
- An average is pins over games, rounded down. A handicap is `percent` of the gap from the average up to `base`, rounded down, and is added to each game. At or above the base it's 0.
- A newcomer has no handicap until they have a confirmed game from an earlier night.
- An absence scores the bowler's average less `absent_penalty`, but not below 0, plus their handicap. Reports show these as the bowler's `absent_games` and `absent_points`.
- A place in a game is empty if it has neither a game nor an absence. An empty place, or a newcomer's absence, scores `vacancy_score` and no handicap. Reports show what the empty places scored as the team's `vacancy_points`.
- Absences and empty places score nothing in a game that fewer than `min_bowlers` of the team bowled.
- A match is decided once both sheets are confirmed, and the higher total wins. A win is 2 points, and equal totals are 1 each.
- A team that bowled no game has `forfeit` true. It loses, and its opponent wins even with a total of 0. If both forfeit, `winner` is `"none"`, and both lose.
- Teams are ranked by points, and then by total with handicaps. Teams that are level on both share a rank.

## Changing teams

- The secretary moves a bowler by sending a `team_id`, and the move takes effect at once. Moving a captain gets 409 `is_captain` until another is named.
- A bowler who moves keeps their id, token and average. `/teams` and `/handicaps` list them under the new team alone.
- Their old team can put them on a new sheet only if they have a game or absence on one of its pending, disputed or replaced sheets for that match. A correction may name them in that case too, or if the sheet that it corrects has or once had a game or absence of theirs.
- Sheets and corrections that were already sent can still be answered and decided, but nobody ever confirms a sheet that they sent.
- What they scored stays with the team that they scored it for. The standings give them a row under their present team, and under any other for which they have a game or absence in a decided match, up to the week asked for. A row covers that team's matches alone, but its `average` covers their games for every team. Rows go by bowler id.

NOTES.md has the finer rules.

## Large leagues and crowds

With 40 teams of ten after 520 weeks, `/standings` or `/handicaps` is always answered if it's asked alone. **On four cores with 1 GB of memory, a crowd of 10 at once is answered in full.** In a larger one, a request may get 429, 503 or 504, and can be sent again.

Those two reports take turns. A server works on four at a time, or fewer if it hasn't a core and 256 MB for each. One that has waited 25 s gets 503 `busy`, and one that isn't finished after 30 s gets 504. Other routes don't wait for them.

Under `stet run` on four cores, that league's standings took about 2 s alone, and its handicaps under 1 s. Twenty requests at once for the standings were all answered in about 14 s, and of 40, about 30 were. The server stayed under 450 MB. With 40 teams of five after 52 weeks, the standings took about 60 ms.

## What's proved and what's only tested

The arithmetic is proved, from a game's frames to the standings. The database itself guards what's saved. Picking the right games out of the database is only tested, and so is telling who a caller is. To check it all, run `stet prove --thorough` and then `stet test --thorough --scripts`.

### Proved

The compiler proves these for every input. Those about averages, results and standings take the games that were read from the database as given.

- A game is accepted exactly if it can be bowled, and its score is the one that the ball-by-ball rules give.
- A bowler's average for a night comes from just their own games of earlier weeks, in whatever order those come. Absences and empty places never change it.
- A week uses the latest settings that have begun. A handicap is the rounded-down share of the gap, and never puts a lower average ahead of a higher one. Each bowler in a night's list is shown with that average and handicap.
- Absences and empty places score as described above, from that night's settings and games and the bowler's earlier games. An absence never scores below 0. If the bowler has an average, it never scores more than bowling that average would.
- A team's total in a match is its bowlers' pins, handicaps and absences, plus its empty places. Unless a team forfeits, the higher total wins, at home or away.
- A team forfeits exactly if it bowled no game. Its total is then 0, and it takes a loss. Its opponent wins, unless it forfeits too.
- The standings list each team once, with the wins, ties, losses, points, total and vacancy points that its results give. Its rank is one more than the number of teams that are ahead on points and then on total, and it's listed below those.
- Under a team, there's one row for each present bowler, one for each other bowler who has a game or absence in its decided matches, and no more. A row adds up what they scored for that team, and shows their average over all teams.
- A team's rows and its vacancy points add up to its total. This assumes that the league's list of bowlers has each of them once, which the database's keys see to.
- In working out results, points and totals, it makes no difference which team a bowler is on now.
- Every route but `/healthz` requires a signed-in caller. Every route that writes requires the secretary's role, apart from submitting, confirming, disputing and asking for a correction.

The proofs don't rule out a request that fails with a panic, except in checking and scoring a game.

### Checked by the database

The database checks these at each commit, whichever route or program writes. They're tested, and not proved. The top of src/database.stet lists the rules by name.

- A game has ten frames that can be bowled, its score is the one that they give, and neither changes. Scores that were saved before this check was added weren't checked again.
- An absence is saved with no score and no frames, and never gains a score. The rules below hold for it as for a game, and nobody has both in one game.
- A sheet comes from its team's captain, for one of the team's matches. It has only that match's games, and no more bowlers in a game than the match allows. When a game is saved, its bowler is on that team, or one of the team's sheets for that match already has or once had a game of theirs.
- A sheet's games are saved with it, and none is added or removed while it's pending. Only the opposing captain confirms it, and never the bowler who submitted it.
- A pending or confirmed sheet is never deleted, by itself or with its match. To discard a pending one, the server marks it as replaced first.
- A correction comes from a captain of the match, and its old and new games are of the sheet, the bowler and the game number that it names. It's never edited or deleted, and is decided once.
- A confirmed game changes only by an approved correction, and an approval always makes its change. The database doesn't know who approved.
- A team has one match a week, and its captain is one of its present bowlers.

### Only tested

**Which games count.** SQL picks the confirmed games, adds up each bowler's games and pins for a night, and leaves absences out of those sums. It also credits them to a team, and picks the matches that were decided by the week asked for. None of that is proved. Nor is telling which of a night's games a bowler bowled or missed, which week and rows a route passes to the proved code, or the JSON that's read and sent. So these are only tested:

- Games that aren't confirmed never count.
- A correction reaches every later week, as if the game had been right all along.
- Scores stay with the old team after a move, and a team's rows go by bowler id.
- Absences and empty places score in the right games.

To test them, twenty-four random seasons are entered in any order, with disputed and replaced sheets, absences, empty places, forfeits, and approved, rejected and stale corrections. In eight of them, bowlers keep changing teams. After each sheet, every field of the standings, the handicaps and the matches' results is compared with the plain model in src/model.tests.

**Who is calling.**

- Each token is taken for its own bowler's, the secretary alone has the secretary's role, and only the right captains can call the captains' routes.
- A token that has ended can't finish a request that had begun, or get a report that was waiting its turn. A captain who has been replaced can't finish a captain's request. Neither can hold the secretary off with a flood of requests.
- No reply to an outsider depends on the league's games, and no reply to one bowler depends on another's token.

**Everything else.**

- The frames that are saved are the ones that were sent, and a correction is refused if its game has been corrected since.
- A pending sheet is discarded only when the secretary asks.
- A team can send any of its sheets again, after random moves, new captains and disputes.
- A new captain can finish a match, even if the last one used up their quotas.
- A number that's left out of a week's settings changes for no week, over random requests.
- Requests that race end as if one had come first. Those include a move against a sheet or a new captain, and a cancellation against a sheet. An approval whose reply is lost is never half made.
- An `Idempotency-Key` works as described above. Too large a body is refused on every route, and saves nothing.
- A database from before absences, or from before moves, opens with the same totals.
- The league under "Large leagues and crowds" gets its reports, and a crowd never gets 500, even from one core with 512 MB. test/large_league.py tries that on the built server. slow/crowds.py has crowds of 20 and 40, and is run by hand.
