#!/usr/bin/env python3
"""Reads all 100,000 tubes as worn in two shutdowns, which is the most that can be carried on.
Then it condemns them all, which is the most that a new limit can clear or send back.
Last, it finds them all sound but wearing, which is the most that can be followed up as at risk.

It can take over a minute, so the gate leaves it out. After `stet build`, run it as
`slow/every_tube_worn.py tmp/main 2>server.log`.
"""
import http.client
import json
import os
import subprocess
import sys
import tempfile
import time
from concurrent.futures import ThreadPoolExecutor

ROWS, POSITIONS = 250, 400
PLACES = [{"row": r, "position": p} for r in range(1, ROWS + 1) for p in range(1, POSITIONS + 1)]
TERMS = {"name": "Unit 1", "thresholds": {"worn_at": 20, "plug_at": 60}, "plug_limit": 100}
PASSWORD = "a long password"
PORT = os.environ.get("PORT", "8097")


class Client:
    """Keeps its connection open, since there aren't enough ports for one to each reading."""

    def __init__(self, token=None):
        self.connection = http.client.HTTPConnection("127.0.0.1", int(PORT), timeout=120)
        self.headers = {"Content-Type": "application/json"}
        if token:
            self.headers["Authorization"] = f"Bearer {token}"

    def call(self, path, body=None, method=None):
        usual, data = ("GET", None) if body is None else ("POST", json.dumps(body).encode())
        self.connection.request(method or usual, path, data, self.headers)
        reply = self.connection.getresponse()
        answer = json.loads(reply.read() or "{}")
        assert reply.status < 300 or answer["error"] == "queue_empty", (path, reply.status, answer)
        return answer


def timed(token, path, body=None, method=None):
    began = time.monotonic()
    answer = Client(token).call(path, body, method)
    print(f"{time.monotonic() - began:.2f} s for {path}", flush=True)
    return answer


def read_the_queue(token, path, wall_loss):
    def work(_):
        client = Client(token)
        while run := client.call(f"{path}/runs", {"max_tubes": 500}).get("tubes"):
            for tube in run:
                client.call(f"{path}/readings", {**tube, "wall_loss": wall_loss})

    with ThreadPoolExecutor(8) as pool:
        list(pool.map(work, range(8)))


def follow(token, path, months=10, queued=100_000):
    timed(token, f"{path}/sign-off", {})
    path = "/inspections/" + timed(token, f"{path}/next", {**TERMS, "months": months})["id"]
    assert timed(token, f"{path}/report")["by_status"]["queued"] == queued
    return path


def inspect_first(token, wall_loss):
    layout = [{"row": row, "first": 1, "last": POSITIONS} for row in range(1, ROWS + 1)]
    first = timed(token, "/inspections", {**TERMS, "pattern": "square", "layout": layout})
    path = f"/inspections/{first['id']}"
    timed(token, f"{path}/sample", {"tubes": PLACES})
    read_the_queue(token, path, wall_loss)
    return path


def inspect_twice(token):
    path = follow(token, inspect_first(token, 30))
    read_the_queue(token, path, 40)
    assert timed(token, f"{path}/at-risk?months=19") == {"items": [], "unrated": 0}
    at_risk = timed(token, f"{path}/at-risk?months=20")["items"]
    assert at_risk == [{**place, "wall_loss": 40, "projected_loss": 60} for place in PLACES]

    path = follow(token, path)
    queue = timed(token, f"{path}/queue?limit=1000")["items"]
    assert [tube["earlier"]["wall_loss"] for tube in queue] == [40] * 1000
    return path


def move_the_limit(token, path):
    read_the_queue(token, path, 80)
    was = TERMS["plug_limit"]
    for plug_limit in (0, 100_000, 99_999, 0, 1, 100_000, 50_000):
        reply = timed(token, f"{path}/plug-limit", {"plug_limit": plug_limit})
        withdrawn = [(tube["row"], tube["position"]) for tube in reply["withdrawn"]]
        assert len(withdrawn) == max(was - plug_limit, 0) and withdrawn == sorted(set(withdrawn))
        was = plug_limit
        counts = Client(token).call(f"{path}/report")["by_status"]
        assert (counts["to_plug"], counts["awaiting_approval"]) == (plug_limit, 100_000 - plug_limit)


def take_back_an_approval(token, path):
    """Its room goes to one of 100,000 waiting tubes."""
    timed(token, f"{path}/plug-limit", {"plug_limit": 0})
    timed(token, f"{path}/approvals", {"tubes": PLACES[-1:]})
    timed(token, f"{path}/plug-limit", {"plug_limit": 1})
    assert "approved" not in timed(token, f"{path}/approvals/{ROWS}/{POSITIONS}", method="DELETE")
    assert Client(token).call(f"{path}/report")["by_status"]["to_plug"] == 1


def follow_up_sound_tubes(token):
    path = follow(token, inspect_first(token, 0), queued=0)
    timed(token, f"{path}/sample", {"tubes": PLACES})
    read_the_queue(token, path, 19)
    follow(token, path, months=22)


with tempfile.TemporaryDirectory() as folder:
    settings = dict(os.environ, ADMIN_NAME="root", ADMIN_PASSWORD=PASSWORD, DATA=folder, PORT=PORT)
    with subprocess.Popen([sys.argv[1]], env=settings, stdout=subprocess.PIPE) as server:
        try:
            assert server.stdout.readline(), "the server didn't start"
            admin = Client().call("/login", {"name": "root", "password": PASSWORD})["token"]
            path = inspect_twice(admin)
            move_the_limit(admin, path)
            take_back_an_approval(admin, path)
            follow_up_sound_tubes(admin)
        finally:
            server.kill()
