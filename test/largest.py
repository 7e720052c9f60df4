#!/usr/bin/env python3
"""Fills a field to every quota in the built server, and asks for its forecast and findings."""
from client import call, run, timed
from register import COPIES, FIELD, TRANSFERS, WEEK, WEEKLY_RUNS, add_agencies, add_field, timing


def add_transfer(sender, receiver, minutes, duration, status=201):
    body = {"sender": sender, "receiver": receiver, **timing(minutes, duration)}
    return call("POST", f"{FIELD}/transfers", body, status)


def fill():
    """Returns the copies, which make one chain. Each passes a value on two minutes after the last."""
    copies = [f"a{n:04}" for n in range(COPIES)]
    add_agencies("source", "spare", *copies)
    add_field("source")

    for n, (sender, receiver) in enumerate(zip(["source"] + copies, copies)):
        call("PUT", f"{FIELD}/copies/{receiver}", {"target_minutes": 2 * WEEK})
        add_transfer(sender, receiver, [2 * n], 1)
        call("PUT", f"{FIELD}/copies/{receiver}/approval", status=204)
    return copies


def add_loops(copies):
    """Sends old values back up the chain for ever, so the server has to follow every week."""
    add_transfer(copies[-1], copies[0], range(WEEK), 4 * WEEK)
    runs_left = WEEKLY_RUNS - COPIES - WEEK
    for transfers_left in range(TRANSFERS - COPIES - 1, 0, -1):
        runs = runs_left // transfers_left
        runs_left -= runs
        minutes = [(transfers_left + 601 * run) % WEEK for run in range(runs)]
        add_transfer(copies[transfers_left], copies[transfers_left - 1], minutes, 1)


def retry_target(copy):
    path, longest = f"{FIELD}/copies/{copy}", {"target_minutes": 52 * WEEK}
    first = call("PUT", path, longest, key="A")
    call("PUT", path, {"target_minutes": 60}, key="B")
    assert call("PUT", path, longest, key="A") == first
    assert call("GET", f"{FIELD}/copies?limit=1")["items"] == [{**first, "target_minutes": 60}]


def check():
    copies = fill()
    last = timed("GET", f"{FIELD}/forecast?corrected_at=2027-01-03T21:59:00Z")["copies"][-1]
    assert last["delay_minutes"] == 2 * COPIES, last
    assert timed("GET", f"{FIELD}/findings")["missed_targets"] == []

    add_loops(copies)
    assert add_transfer("source", copies[0], [5], 1, 409)["code"] == "over_quota"
    assert call("PUT", f"{FIELD}/copies/spare", {"target_minutes": 1}, 409)["code"] == "over_quota"
    longer = timing([0, 1], 1)
    assert call("PUT", f"{FIELD}/transfers/1", longer, 409)["code"] == "over_quota"
    retry_target(copies[0])

    forecast = timed("GET", f"{FIELD}/forecast?corrected_at=2027-01-03T21:59:00Z")
    assert all(held["settles_at"] is None for held in forecast["copies"])
    findings = timed("GET", f"{FIELD}/findings?from=2999-12-31T00:00:00Z")
    assert len(findings["missed_targets"]) == COPIES and findings["overwrites"]
    assert len(timed("GET", "/findings")["items"][0]["missed_targets"]) == COPIES


run(check)
