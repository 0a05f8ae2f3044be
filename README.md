# league

An HTTP service on Postgres that scores a handicap bowling league. Captains submit games frame by frame, the opposing captain confirms them, and the secretary approves corrections. Averages, handicaps, results and standings are never stored. Each request works them out from the confirmed games, so a correction or a late entry reaches every week that it affects.

## Running it

Postgres 14 or later has to be installed. This serves http://127.0.0.1:8080, on a development database:

    export SECRETARY_TOKEN=$(openssl rand -hex 16)
    stet run

`stet release` writes a build to out/, which runs on the database that DATABASE_URL names. HOST and PORT say where it listens, and HOSTS lists its public names. One database holds one league.

In a second shell with the same SECRETARY_TOKEN, this plays a match on a new database, and corrects it:

```sh
call() { curl -s -w '\n' -H "Authorization: Bearer $1" -X "$2" "127.0.0.1:8080$3" ${4:+--json} ${4:+"$4"}; }
secretary=$SECRETARY_TOKEN

call $secretary PUT /settings/1 '{"base": 200, "percent": 90}'
call $secretary POST /teams '{"name": "Owls"}'
call $secretary POST /teams '{"name": "Foxes"}'
call $secretary POST /teams/1/bowlers '{"name": "Ann"}'
call $secretary POST /teams/2/bowlers '{"name": "Bo"}'
call $secretary PUT /teams/1/captain '{"bowler_id": 1}'
call $secretary PUT /teams/2/captain '{"bowler_id": 2}'
ann=$(call $secretary POST /bowlers/1/token | cut -d'"' -f4)
bo=$(call $secretary POST /bowlers/2/token | cut -d'"' -f4)
call $secretary POST /matches '{"week": 1, "home_id": 1, "away_id": 2, "bowlers_per_team": 1, "games_per_bowler": 1}'

call $ann POST /matches/1/sheets '{"games": [{"bowler_id": 1, "number": 1,
  "frames": [[10],[7,3],[9,0],[10],[0,8],[8,2],[0,6],[10],[10],[10,8,1]]}]}'
call $bo POST /matches/1/sheets '{"games": [{"bowler_id": 2, "number": 1,
  "frames": [[5,5],[5,5],[5,5],[5,5],[5,5],[5,5],[5,5],[5,5],[5,5],[5,5,5]]}]}'
call $bo POST /sheets/1/confirm
call $ann POST /sheets/2/confirm
call $bo GET '/standings?week=1'    # The Owls win, 167 to 150.

call $bo POST /sheets/1/corrections '{"bowler_id": 1, "number": 1, "reason": "frame 9 was open",
  "frames": [[10],[7,3],[9,0],[10],[0,8],[8,2],[0,6],[10],[9,0],[10,8,1]]}'
call $secretary POST /corrections/1/approve
call $ann GET /matches/1            # Now the Foxes win, 150 to 137.
call $ann GET '/handicaps?week=2'   # Ann's is 56, and Bo's is 45.
```

## Routes

Every route but `/healthz` needs a bearer token. A *sheet* is one team's games for one match.

| Who | Route | What it does |
|-|-|-|
| Secretary | `PUT /settings/:from_week` | Sets the handicap's `base` and `percent`, from that week on |
| | `POST /teams`, `POST /teams/:id/bowlers` | Adds a team or a bowler |
| | `PUT /teams/:id/captain` | Names one of the team's bowlers its captain |
| | `POST /bowlers/:id/token` | Issues a bowler's token, and ends their last one |
| | `POST /matches`, `DELETE /matches/:id` | Schedules a match, or cancels one that has no confirmed sheet |
| | `POST /corrections/:id/approve`, `/reject` | Decides a correction |
| Captain | `POST /matches/:id/sheets` | Submits the team's sheet, in place of a pending or disputed one |
| Opposing captain | `POST /sheets/:id/confirm`, `/dispute` | Answers a pending sheet |
| Either captain | `POST /sheets/:id/corrections` | Asks to change or add one game, or with `"frames": null` to strike it off |
| Anyone in the league | `GET /standings?week=N` | The table and each bowler's contribution. With no week, the latest |
| | `GET /handicaps?week=N` | The average and handicap that each bowler brings to that night |
| | `GET /matches/:id` | A match, its sheets' ids and states, and its result |
| | `GET /sheets/:id`, `GET /corrections/:id` | Games, frame by frame |
| | `GET /teams`, `/settings`, `/matches`, `/corrections?status=pending` | Lists. For the last two, pass a page's `next` as `after` |

A write that's sent again with the same `Idempotency-Key` header gets its first reply, unless it issues a token.

## Rounding, ties and newcomers

- An average is pins over games, rounded down. A handicap is `percent` of the gap up to `base`, rounded down, and is added to each game. At or above the base it's 0.
- A newcomer has no handicap until they have a confirmed game from an earlier night.
- A match is decided once both sheets are confirmed. A win is 2 points, and equal totals are 1 each.
- Teams are ranked by points, and then by total with handicaps. Teams that are level on both share a rank.

NOTES.md has the finer rules.

## What's proved and what's tested

**Proved,** for every input:
- A game is accepted exactly if it can be bowled, and its score is the one that the ball-by-ball rules give.
- Among the games that it's given, a night's average uses just that bowler's, from earlier weeks, in whatever order they come.
- A handicap is the rounded-down share of the gap, and never lifts an average above a better bowler's with their handicap. Of the settings, the latest that have begun are chosen.
- A team's total in a match is its bowlers' pins and handicaps, and the higher total wins, at home or away.
- A team's wins, ties, losses, points and total agree with the results that they're counted from, and its bowlers' contributions add up to that total.

**Checked by the database** on every write, and tested:
- Only the opposing captain confirms a sheet, and never the bowler who submitted it.
- A confirmed game changes only by an approved correction.
- A team has one match a week, and no more bowlers in a game than the match allows.

**Only tested:**
- Finding the confirmed games and the decided matches in SQL, and so that a correction is as if the game had been right all along. Random seasons, entered in any order and corrected, are compared with a plain model.
- Who may call each route, including that only the secretary approves.
- The order of the table, and copying the numbers into a reply.

With 40 teams of five, the standings took 40 ms after 52 weeks, and under a second after 520.
