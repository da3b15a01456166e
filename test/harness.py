"""What the scripts in test/ and slow/ share: the built server, a client and the largest layout.

It has no #! line, so `stet test --scripts` doesn't run it as a script.
"""
import http.client
import json
import os
import subprocess
import time
from contextlib import closing

ROWS, POSITIONS = 250, 400
PLACES = [{"row": r, "position": p} for r in range(1, ROWS + 1) for p in range(1, POSITIONS + 1)]
TERMS = {"name": "Unit 1", "thresholds": {"worn_at": 20, "plug_at": 60}, "plug_limit": 100}
PASSWORD = "a long password"
PORT = os.environ.get("PORT", "8097")


class Conflict(Exception):
    """A 409. Any other refusal fails the script."""

    def __init__(self, code):
        super().__init__(code)
        self.code = code


def start(program, **settings):
    settings = dict(os.environ, ADMIN_NAME="root", ADMIN_PASSWORD=PASSWORD, PORT=PORT, **settings)
    server = subprocess.Popen([program], env=settings, stdout=subprocess.PIPE)
    assert server.stdout.readline(), "the server didn't start"
    return server


def connect():
    return closing(http.client.HTTPConnection("127.0.0.1", int(PORT), timeout=120))


def send(connection, token, path, body=None, method=None, key=None):
    headers = {"Content-Type": "application/json"}
    if token:
        headers["Authorization"] = f"Bearer {token}"
    if key:
        headers["Idempotency-Key"] = key
    usual, data = ("GET", None) if body is None else ("POST", json.dumps(body).encode())
    connection.request(method or usual, path, data, headers)
    reply = connection.getresponse()
    answer = json.loads(reply.read() or "null")
    if reply.status == 409:
        raise Conflict(answer["error"])
    assert reply.status < 300, (path, reply.status, answer)
    return answer


def call(token, path, body=None, method=None, key=None):
    """Sends one request on a connection of its own, and prints its time if it's slow."""
    began = time.monotonic()
    with connect() as connection:
        answer = send(connection, token, path, body, method, key)
    if (seconds := time.monotonic() - began) > 0.1:
        print(f"{seconds:.2f} s for {path}", flush=True)
    return answer


def log_in(name):
    return call(None, "/login", {"name": name, "password": PASSWORD})["token"]


def load(engineer, **terms):
    """Loads 100,000 tubes with a span for each, which is the longest way to send them."""
    layout = [{"row": it["row"], "first": it["position"], "last": it["position"]} for it in PLACES]
    usual = {**TERMS, "pattern": "even_rows_shifted", "layout": layout}
    inspection = call(engineer, "/inspections", {**usual, **terms})
    assert inspection["tubes"] == 100_000
    return f"/inspections/{inspection['id']}"


def next_terms(months):
    return {**TERMS, "months": months}


def empty_the_queue(technician, path, max_tubes, wall_loss_of):
    """It keeps one connection open, since there aren't enough ports for one to each reading."""
    with connect() as connection:
        while True:
            try:
                run = send(connection, technician, f"{path}/runs", {"max_tubes": max_tubes})
            except Conflict as refusal:
                assert refusal.code == "queue_empty"
                return
            for tube in run["tubes"]:
                reading = {**tube, "wall_loss": wall_loss_of(tube)}
                send(connection, technician, f"{path}/readings", reading)
