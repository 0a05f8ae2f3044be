#!/usr/bin/env python3
"""Asks the built server for the reports of 40 teams of ten after 520 weeks, alone and in a crowd.
slow/crowds.py has the crowds that take too long for the gate."""
import os
import subprocess
from collections import Counter
from concurrent.futures import ThreadPoolExecutor

from client import GAME_150, SECRETARY, Refused, add_team, call, serving

HANDICAPS, STANDINGS = "/handicaps?week=520", "/standings"
OTHER_READS = [
    "/teams", "/settings", "/matches", "/matches/10400", "/sheets/1", "/corrections",
]
BUSY = {429, 503, 504}

# The rules are off while these are added, and the frames are left out, since no report reads them.
FIRST_519_WEEKS = """
    alter table match disable trigger user;
    alter table sheet disable trigger user;
    alter table game disable trigger user;
    insert into match (week, home_id, away_id, bowlers_per_team, games_per_bowler)
    select week, 2 * pair - 1, 2 * pair, 10, 1
    from generate_series(1, 519) week, generate_series(1, 20) pair;
    insert into sheet (match_id, team_id, submitted_by, status, answered_by)
    select match.id, team.id, team.captain_id, 'confirmed', other.captain_id
    from match join team on team.id in (home_id, away_id)
    join team other on other.id = home_id + away_id - team.id;
    insert into game (sheet_id, bowler_id, number, score, is_current)
    select sheet.id, bowler.id, 1, 150, true from sheet join bowler using (team_id);
    alter table match enable trigger user;
    alter table sheet enable trigger user;
    alter table game enable trigger user;
"""


def enter_league():
    """Returns the captains' tokens."""
    call(SECRETARY, "PUT", "/settings/1", {"base": 200, "percent": 90})
    teams = [add_team(f"Team {number}") for number in range(40)]
    subprocess.run(["psql", "-qc", FIRST_519_WEEKS, os.environ["DATABASE_URL"]], check=True)
    for home, away in zip(teams[::2], teams[1::2]):
        match = call(SECRETARY, "POST", "/matches", {
            "week": 520, "home_id": home["id"], "away_id": away["id"],
            "bowlers_per_team": 10, "games_per_bowler": 1,
        })["id"]
        for team, opponents in [(home, away), (away, home)]:
            games = [{"bowler_id": id, "number": 1, "frames": GAME_150} for id in team["bowlers"]]
            sheet = call(team["token"], "POST", f"/matches/{match}/sheets", {"games": games})["id"]
            call(opponents["token"], "POST", f"/sheets/{sheet}/confirm")
    return [team["token"] for team in teams]


def ask_alone(token, times):
    """Returns the two reports, by their paths."""
    for _ in range(times):
        night = call(token, "GET", HANDICAPS)
        assert [(row["average"], row["handicap"]) for row in night["bowlers"]] == [(150, 45)] * 400
    table = call(token, "GET", STANDINGS)
    records = [(row["ties"], row["points"], row["total"]) for row in table["teams"]]
    assert records == [(520, 520, 1_013_550)] * 40, records
    return {HANDICAPS: night, STANDINGS: table}


def ask_at_once(tokens, paths, right, refusals):
    """Each captain asks for one of the paths, and gets the right reply or one of the refusals."""

    def ask(token, path):
        try:
            assert call(token, "GET", path) == right[path], path
            return 200
        except Refused as refusal:
            return refusal.status

    with ThreadPoolExecutor(len(paths)) as pool:
        statuses = Counter(pool.map(ask, tokens, paths))
    assert 200 in statuses and set(statuses) <= {200} | refusals, (set(paths), statuses)


if __name__ == "__main__":
    with serving():
        captains = enter_league()
        reports = ask_alone(captains[0], times=10)

        # README.md says that a crowd of 10 is answered in full.
        for path in reports:
            ask_at_once(captains, [path] * 10, reports, refusals=set())

    # Whatever a crowd reads, a server that's short of cores and of memory may only turn it away.
    with serving(STET_CORES="1", STET_MEMORY="512M"):
        right = {**reports, **{path: call(captains[0], "GET", path) for path in OTHER_READS}}
        ask_at_once(captains, list(right) * 3, right, BUSY)
