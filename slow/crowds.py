#!/usr/bin/env python3
"""Has 20 captains, and then 40, ask at once for each report of test/large_league.py's league.

    stet build --dev
    DATA=$(mktemp -d) PORT=8090 PROGRAM=tmp/main kit/bin/with-database slow/crowds.py
"""
import sys
from pathlib import Path

sys.path.append(str(Path(__file__).resolve().parent.parent / "test"))
from client import serving
from large_league import BUSY, ask_alone, ask_at_once, enter_league

with serving():
    captains = enter_league()
    reports = ask_alone(captains[0], times=50)
    for size in [20, 40]:
        for path in reports:
            ask_at_once(captains, [path] * size, reports, BUSY)
print("passed")
