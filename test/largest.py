#!/usr/bin/env python3
"""Takes the built server through the largest layout, several crews at once, and a kill."""
import os
from concurrent.futures import ThreadPoolExecutor

from harness import PASSWORD, PLACES, Conflict, call, empty_the_queue, load, log_in, next_terms, start


def hire(admin, name, role="technician"):
    call(admin, "/people", {"name": name, "password": PASSWORD, "role": role})
    return log_in(name)


def loss_in_patch(tube):
    """A patch of 20 by 20 ruined tubes, with sound ones all around."""
    return 80 if 100 <= tube["row"] < 120 and 100 <= tube["position"] < 120 else 5


def ring_a_patch(admin):
    path = load(admin)
    call(admin, f"{path}/sample", {"tubes": [{"row": n, "position": n} for n in range(100, 120, 5)]})
    crew = [hire(admin, f"tech{n}") for n in range(4)]
    with ThreadPoolExecutor(len(crew)) as pool:
        list(pool.map(lambda technician: empty_the_queue(technician, path, 3, loss_in_patch), crew))

    [cluster] = call(admin, f"{path}/clusters")["items"]
    assert cluster["is_closed"] and len(cluster["tubes"]) == 400
    waiting = call(admin, f"{path}/tubes?status=awaiting_approval&limit=1000")["items"]
    assert len(waiting) == 300
    places = [{"row": tube["row"], "position": tube["position"]} for tube in waiting]
    call(admin, f"{path}/approvals", {"tubes": places})
    for job in call(admin, f"{path}/plug-jobs")["items"]:
        call(crew[0], f"{path}/plugs", job)

    report = call(admin, f"{path}/report")
    assert report["capacity_lost"] == {"tubes": 400, "percent": 0.4}
    assert report["by_status"]["sound"] == 2 * 20 + 2 * 21  # The ring, and not a tube more.
    return path


def sample_everything(admin):
    path = load(admin)
    assert call(admin, f"{path}/sample", {"tubes": PLACES})["added"] == 100_000
    assert len(call(admin, f"{path}/runs", {"max_tubes": 500})["tubes"]) == 500
    assert len(call(admin, f"{path}/queue?limit=1000")["items"]) == 1000
    return path


def widen_everywhere(admin, sample):
    """Old plugs in the shape of a comb make one reading reach every other tube."""
    comb = [it for it in PLACES if it["row"] % 3 == 1 or it["position"] == 1]
    path = load(admin, plugged_earlier=comb)
    tube = {"row": 2, "position": 2}
    call(admin, f"{path}/sample", {"tubes": sample or [tube]})
    run = call(admin, f"{path}/runs", {"max_tubes": 500})
    queued = call(admin, f"{path}/readings", {**tube, "blocked": True})["queued"]
    edge = call(admin, f"{path}/clusters")["items"][0]["untested_edge"]
    assert len(edge) == 100_000 - len(comb) - 1
    assert queued == ([] if sample else edge)
    last = call(admin, f"{path}/tubes/{edge[-1]['row']}/{edge[-1]['position']}")
    assert last["reason"] == "widening"
    if sample:
        call(admin, f"{path}/runs/{run['id']}", method="DELETE")
    return path


def at_once(*calls):
    """Returns each call's reply, or the code of its 409."""
    def attempt(arguments):
        try:
            return call(*arguments)
        except Conflict as refusal:
            return refusal.code

    with ThreadPoolExecutor(len(calls)) as pool:
        return list(pool.map(attempt, calls))


def race_to_the_next(admin):
    tom, eve = hire(admin, "tom"), hire(admin, "eve", "engineer")
    path = load(eve)
    call(eve, f"{path}/sample", {"tubes": PLACES[:1]})
    run, signed = at_once((tom, f"{path}/runs", {}), (eve, f"{path}/sign-off", {}))
    if run != "signed_off":
        assert signed == "unfinished"
        call(tom, f"{path}/readings", {**run["tubes"][0], "wall_loss": 0})
        signed = call(eve, f"{path}/sign-off", {})
    assert signed["signed_off"]["by"]

    replies = at_once(*[(engineer, f"{path}/next", next_terms(12)) for engineer in (admin, eve)])
    replies.remove("already_followed")
    assert replies[0]["tubes"] == 100_000
    return f"/inspections/{replies[0]['id']}"


def defer_everything(admin, path):
    assert at_once((admin, f"{path}/sign-off", {})) == ["work_left"]
    call(admin, f"{path}/sign-off", {"defer": True})
    following = "/inspections/" + call(admin, f"{path}/next", next_terms(12))["id"]
    was, now = (call(admin, f"{it}/report")["by_status"] for it in (path, following))
    assert now["plugged_earlier"] == was["plugged_earlier"]
    assert now["queued"] == 100_000 - was["plugged_earlier"]
    return following


def correct_the_limit(admin):
    fay, path = hire(admin, "fay", "engineer"), load(admin, plug_limit=0)
    first = call(admin, f"{path}/plug-limit", {"plug_limit": 5}, key="five")
    latest = call(fay, f"{path}/plug-limit", {"plug_limit": 100_000})
    assert call(admin, f"{path}/plug-limit", {"plug_limit": 5}, key="five") == first
    assert latest.pop("withdrawn") == []
    assert call(admin, path) == latest and latest["plug_limit"] == 100_000
    assert latest["limit_changed"]["by"] != first["limit_changed"]["by"]
    return path


server = start(os.environ["PROGRAM"])
try:
    admin = log_in("root")
    paths = [ring_a_patch(admin), sample_everything(admin)]
    paths += [widen_everywhere(admin, sample) for sample in ([], PLACES)]
    paths += [defer_everything(admin, paths[-1]), race_to_the_next(admin), correct_the_limit(admin)]
    reports = [call(admin, f"{path}/report") for path in paths]

    server.kill()
    server.wait()
    server = start(os.environ["PROGRAM"])
    assert [call(admin, f"{path}/report") for path in paths] == reports

    server.terminate()
    assert server.wait(60) == 0
finally:
    server.kill()
