#!/usr/bin/env python3
"""Runs two copies of the built server on one database, with the largest sheets that it allows,
and then with a captain who floods it."""
import time
from concurrent.futures import ThreadPoolExecutor

from client import GAME_90, GAME_150, GAME_300, PORT, SECRETARY, Refused, add_team, call, serving

PORTS = [PORT, PORT + 1]
WEEKS = [1, 2, 3, 4, 520]
BOWLERS = GAMES = 10


def schedule(week, home, away):
    return call(SECRETARY, "POST", "/matches", {
        "week": week, "home_id": home["id"], "away_id": away["id"],
        "bowlers_per_team": BOWLERS, "games_per_bowler": GAMES,
    })["id"]


def games_of(team, frames):
    return [
        {"bowler_id": bowler, "number": number + 1, "frames": frames}
        for bowler in team["bowlers"]
        for number in range(GAMES)
    ]


def bowl(match, team, opponents, frames, port):
    games = games_of(team, frames)
    sheet = call(team["token"], "POST", f"/matches/{match}/sheets", {"games": games}, port)["id"]
    call(opponents["token"], "POST", f"/sheets/{sheet}/confirm", port=port)
    return sheet


def totals():
    teams = call(SECRETARY, "GET", "/standings", port=PORTS[1])["teams"]
    for team in teams:
        contributed = sum(bowler["total"] for bowler in team["bowlers"])
        assert team["total"] == contributed + team["vacancy_points"], team
    return {team["name"]: team["total"] for team in teams}


def play_season():
    call(SECRETARY, "PUT", "/settings/1", {"base": 200, "percent": 90})
    owls, foxes = add_team("Owls"), add_team("Foxes")
    owed = []
    for week in reversed(WEEKS):
        match = schedule(week, owls, foxes)
        owed += [(match, foxes, owls, GAME_150, PORTS[0]), (match, owls, foxes, GAME_90, PORTS[1])]

    # Every sheet is sent at once, as at the end of a night.
    with ThreadPoolExecutor(len(owed)) as pool:
        sheets = list(pool.map(lambda sheet: bowl(*sheet), owed))

    # After the first week, an average of 90 has a handicap of 99, and one of 150 has 45.
    before = totals()
    assert before == {"Owls": 100 * (5 * 90 + 4 * 99), "Foxes": 100 * (5 * 150 + 4 * 45)}, before

    # One first-week 300 makes that bowler's later averages 111, 100, 97 and 95.
    correction = call(owls["token"], "POST", f"/sheets/{sheets[-1]}/corrections", {
        "bowler_id": owls["bowlers"][0], "number": 1, "frames": GAME_300, "reason": "misread",
    })["id"]
    call(SECRETARY, "POST", f"/corrections/{correction}/approve")
    lost = GAMES * sum(99 - handicap for handicap in [80, 90, 92, 94])
    assert totals() == {**before, "Owls": before["Owls"] + 210 - lost}


def miss_games():
    """The largest sheets of absences and of empty places, beside one bowler's ten games."""
    settings = {"base": 200, "percent": 90, "absent_penalty": 0, "vacancy_score": 300}
    call(SECRETARY, "PUT", "/settings/519", settings)
    ants, bees = add_team("Ants"), add_team("Bees")

    def play(week, ants_sheet, bees_sheet):
        match = schedule(week, ants, bees)
        for team, opponents, sheet in [(ants, bees, ants_sheet), (bees, ants, bees_sheet)]:
            sent = call(team["token"], "POST", f"/matches/{match}/sheets", sheet)
            assert sent["absences"] == sheet.get("absences", []), sent
            call(opponents["token"], "POST", f"/sheets/{sent['id']}/confirm")
        result = call(SECRETARY, "GET", f"/matches/{match}", port=PORTS[1])["result"]
        return result["winner"], result["home"]["total"], result["away"]["total"]

    games = games_of(ants, GAME_90)
    absences = [{"bowler_id": game["bowler_id"], "number": game["number"]} for game in games]
    assert play(518, {"games": games}, {"games": []}) == ("home", 100 * 90, 0)
    assert play(519, {"games": [], "absences": absences}, {"games": []}) == ("none", 0, 0)
    short = {"games": games[:GAMES], "absences": absences[GAMES:]}
    alone = {"games": games_of(bees, GAME_300)[:GAMES]}
    assert play(520, short, alone) == ("away", 100 * (90 + 99), 100 * 300)
    assert totals()["Bees"] == 100 * 300


def change_teams():
    """A whole lineup moves, and fills both sheets of a match."""
    moles, voles = add_team("Moles"), add_team("Voles", 1)
    first, second = schedule(1, moles, voles), schedule(2, moles, voles)
    bowl(first, moles, voles, GAME_90, PORTS[0])
    games = {"games": games_of(moles, GAME_90)}
    sheet = call(moles["token"], "POST", f"/matches/{second}/sheets", games)["id"]

    stayer = call(SECRETARY, "POST", f"/teams/{moles['id']}/bowlers", {"name": "Stayer"})["id"]
    call(SECRETARY, "PUT", f"/teams/{moles['id']}/captain", {"bowler_id": stayer})
    moles["token"] = call(SECRETARY, "POST", f"/bowlers/{stayer}/token")["token"]
    with ThreadPoolExecutor(BOWLERS) as pool:
        list(pool.map(lambda bowler: move(bowler, voles["id"], PORTS[bowler % 2]), moles["bowlers"]))

    call(voles["token"], "POST", f"/sheets/{sheet}/confirm")
    bowl(second, {**voles, "bowlers": moles["bowlers"]}, moles, GAME_150, PORTS[1])
    after = totals()
    assert (after["Moles"], after["Voles"]) == (100 * (90 + 99), 100 * (150 + 99)), after


def move(bowler, team_id, port=PORTS[0]):
    call(SECRETARY, "PUT", f"/bowlers/{bowler}/team", {"team_id": team_id}, port)


def move_bowler_away(team, _matches):
    move(team["bowlers"][1], add_team("Refuge", 1)["id"])


def end_token(team, _matches):
    call(SECRETARY, "POST", f"/bowlers/{team['bowlers'][0]}/token")


def replace_captain(team, _matches):
    call(SECRETARY, "PUT", f"/teams/{team['id']}/captain", {"bowler_id": team["bowlers"][1]})


def cancel_matches(_team, matches):
    for match in matches:
        call(SECRETARY, "DELETE", f"/matches/{match}")


def stop_flood(by, status):
    """A captain can't keep the secretary from stopping them by always having requests open."""
    bears, hares = add_team(f"Bears {status}", 3 * BOWLERS), add_team(f"Hares {status}")
    matches = [schedule(week, bears, hares) for week in range(1, 13)]
    deadline = time.monotonic() + 20

    # A sheet with too many bowlers is only refused at its commit, and uses up no quota.
    crowded = {"games": games_of(bears, GAME_90)}

    def flood(match):
        while time.monotonic() < deadline:
            try:
                call(bears["token"], "POST", f"/matches/{match}/sheets", crowded, indent=None)
            except Refused as refusal:
                if refusal.status != 409:
                    return refusal.status
        return "still let in"

    with ThreadPoolExecutor(len(matches)) as pool:
        floods = pool.map(flood, matches)
        time.sleep(1)
        by(bears, matches)
        endings = set(floods)
    assert endings == {status}, (by.__name__, endings)


with serving(PORTS[0]), serving(PORTS[1]):
    play_season()
    miss_games()
    change_teams()
    stop_flood(move_bowler_away, 400)
    stop_flood(replace_captain, 403)
    stop_flood(cancel_matches, 404)
    stop_flood(end_token, 401)
