#!/usr/bin/env python3
"""Takes the built server through work that needs a reading of all 100,000 tubes.

It finds them all worn in two shutdowns, which is the most that can be carried on.
Then it condemns them all, which is the most that a new limit can clear or send back.
Last, it finds them all sound but wearing, which is the most that can be followed up as at risk.

It can take over a minute, so the gate leaves it out. After `stet build`, run it as
`slow/every_tube_read.py tmp/main 2>server.log`.
"""
import sys
import tempfile
from concurrent.futures import ThreadPoolExecutor
from pathlib import Path

sys.path.insert(0, str(Path(__file__).resolve().parent.parent / "test"))
from harness import PLACES, POSITIONS, ROWS, TERMS, call, empty_the_queue, load, log_in, next_terms, start


def read_the_queue(token, path, wall_loss):
    with ThreadPoolExecutor(8) as pool:
        list(pool.map(lambda _: empty_the_queue(token, path, 500, lambda _: wall_loss), range(8)))


def follow(token, path, months=10, queued=100_000):
    call(token, f"{path}/sign-off", {})
    path = "/inspections/" + call(token, f"{path}/next", next_terms(months))["id"]
    assert call(token, f"{path}/report")["by_status"]["queued"] == queued
    return path


def inspect_first(token, wall_loss):
    path = load(token, pattern="square")
    call(token, f"{path}/sample", {"tubes": PLACES})
    read_the_queue(token, path, wall_loss)
    return path


def inspect_twice(token):
    path = follow(token, inspect_first(token, 30))
    read_the_queue(token, path, 40)
    assert call(token, f"{path}/at-risk?months=19") == {"items": [], "unrated": 0}
    at_risk = call(token, f"{path}/at-risk?months=20")["items"]
    assert at_risk == [{**place, "wall_loss": 40, "projected_loss": 60} for place in PLACES]

    path = follow(token, path)
    queue = call(token, f"{path}/queue?limit=1000")["items"]
    assert [tube["earlier"]["wall_loss"] for tube in queue] == [40] * 1000
    return path


def move_the_limit(token, path):
    read_the_queue(token, path, 80)
    was = TERMS["plug_limit"]
    for plug_limit in (0, 100_000, 99_999, 0, 1, 100_000, 50_000):
        reply = call(token, f"{path}/plug-limit", {"plug_limit": plug_limit})
        withdrawn = [(tube["row"], tube["position"]) for tube in reply["withdrawn"]]
        assert len(withdrawn) == max(was - plug_limit, 0) and withdrawn == sorted(set(withdrawn))
        was = plug_limit
        counts = call(token, f"{path}/report")["by_status"]
        assert (counts["to_plug"], counts["awaiting_approval"]) == (plug_limit, 100_000 - plug_limit)


def take_back_an_approval(token, path):
    """Its room goes to one of 100,000 waiting tubes."""
    call(token, f"{path}/plug-limit", {"plug_limit": 0})
    call(token, f"{path}/approvals", {"tubes": PLACES[-1:]})
    call(token, f"{path}/plug-limit", {"plug_limit": 1})
    assert "approved" not in call(token, f"{path}/approvals/{ROWS}/{POSITIONS}", method="DELETE")
    assert call(token, f"{path}/report")["by_status"]["to_plug"] == 1


def follow_up_sound_tubes(token):
    path = follow(token, inspect_first(token, 0), queued=0)
    call(token, f"{path}/sample", {"tubes": PLACES})
    read_the_queue(token, path, 19)
    follow(token, path, months=22)


with tempfile.TemporaryDirectory() as folder, start(sys.argv[1], DATA=folder) as server:
    try:
        admin = log_in("root")
        path = inspect_twice(admin)
        move_the_limit(admin, path)
        take_back_an_approval(admin, path)
        follow_up_sound_tubes(admin)
    finally:
        server.kill()
