"""What the scripts share, to start the built server and call it."""
import json
import os
import secrets
import subprocess
import time
import urllib.error
import urllib.request
from contextlib import contextmanager

PORT = int(os.environ["PORT"])
SECRETARY = secrets.token_hex(16)
GAME_90 = [[9, 0]] * 10
GAME_150 = [[5, 5]] * 9 + [[5, 5, 5]]
GAME_300 = [[10]] * 9 + [[10, 10, 10]]


class Refused(Exception):
    def __init__(self, what, status, body):
        super().__init__(f"{what}: {status} {body}")
        self.status = status


def call(token, method, path, body=None, port=PORT, indent=4):
    request = urllib.request.Request(
        f"http://127.0.0.1:{port}{path}",
        data=None if body is None else json.dumps(body, indent=indent).encode(),
        headers={"Authorization": f"Bearer {token}", "Content-Type": "application/json"},
        method=method,
    )
    try:
        with urllib.request.urlopen(request, timeout=60) as reply:
            return json.loads(reply.read() or "null")
    except urllib.error.HTTPError as refusal:
        raise Refused(f"{method} {path}", refusal.code, refusal.read()) from None


def wait_until_up(port):
    for _ in range(300):
        try:
            return call(SECRETARY, "GET", "/teams", port=port)
        except OSError:
            time.sleep(0.1)
    raise AssertionError("the server didn't start")


@contextmanager
def serving(port=PORT, **variables):
    variables = {**os.environ, "PORT": str(port), "SECRETARY_TOKEN": SECRETARY, **variables}
    server = subprocess.Popen([os.environ["PROGRAM"]], env=variables)
    try:
        wait_until_up(port)
        yield
    finally:
        server.terminate()
        server.wait()


def add_team(name, size=10):
    team = call(SECRETARY, "POST", "/teams", {"name": name})["id"]
    path = f"/teams/{team}/bowlers"
    bowlers = [call(SECRETARY, "POST", path, {"name": f"{name} {n}"})["id"] for n in range(size)]
    call(SECRETARY, "PUT", f"/teams/{team}/captain", {"bowler_id": bowlers[0]})
    token = call(SECRETARY, "POST", f"/bowlers/{bowlers[0]}/token")["token"]
    return {"id": team, "bowlers": bowlers, "token": token}
