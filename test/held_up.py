#!/usr/bin/env python3
"""Ends a consent or a token while a proposal is being applied. Nothing may change once that's answered.

A lock on the transfers holds the proposal up after it has read its consents. A scene can't do that,
since it can't keep a transaction open while it waits.
"""
import os
import subprocess
import time
from concurrent.futures import ThreadPoolExecutor

from client import call, run

FIELD = "/fields/address"
PSQL = ["psql", "-XAtq", os.environ["DATABASE_URL"]]


def wait_until_blocked(requests):
    """Returns once each of the requests has been answered, or is waiting for a lock."""
    query = "select count(*) from pg_stat_activity where datname = current_database() and wait_event_type = 'Lock'"
    for _ in range(200):
        answered = sum(request.done() for request in requests)
        if answered + int(subprocess.check_output(PSQL + ["-c", query])) == len(requests):
            return
        time.sleep(0.05)
    raise SystemExit("the requests neither ended nor waited")


def race(accounts, duration, end):
    signer, author = [call("POST", f"/accounts/{id}/token", status=201)["token"] for id in accounts]
    entry = {"id": 1, "schedule": ["mon 12:00"], "duration_minutes": duration}
    proposal = call("POST", f"{FIELD}/proposals", {"title": "Slower", "reschedule": [entry]}, 201, token=author)
    path = f"{FIELD}/proposals/{proposal['id']}"
    call("PUT", f"{path}/consents/tax", status=204, token=signer)

    def end_and_look():
        end(path)
        return call("GET", f"{FIELD}/transfers")

    with ThreadPoolExecutor() as pool:
        with subprocess.Popen(PSQL, stdin=subprocess.PIPE, stdout=subprocess.PIPE, text=True) as lock:
            print("begin; select id from transfer for update;", file=lock.stdin, flush=True)
            assert lock.stdout.readline() == "1\n"
            applying = pool.submit(call, "POST", f"{path}/apply", status=None, token=author)
            wait_until_blocked([applying])
            assert not applying.done()
            ending = pool.submit(end_and_look)
            wait_until_blocked([applying, ending])

    assert call("GET", f"{FIELD}/transfers") == ending.result()
    return applying.result()


def check():
    for code in ["business", "tax"]:
        call("POST", "/agencies", {"code": code, "name": code}, 201)
    call("POST", "/fields", {"code": "address", "name": "Address", "source": "business"}, 201)
    call("PUT", f"{FIELD}/copies/tax", {"target_minutes": 60})
    transfer = {"sender": "business", "receiver": "tax", "schedule": ["mon 12:00"], "duration_minutes": 1}
    call("POST", f"{FIELD}/transfers", transfer, 201)
    steward = {"name": "Mari", "role": "steward", "agency": "tax"}
    accounts = [call("POST", "/accounts", steward, 201)["id"] for _ in range(2)]

    # The end of a token waits for the proposal, and a withdrawal stops it.
    for id in accounts:
        for method, status in [("DELETE", 204), ("POST", 201)]:
            applied = race(accounts, id + status, lambda _: call(method, f"/accounts/{id}/token", status=status))
            assert applied["status"] == "applied"

    withdrawn = race(accounts, 5, lambda path: call("DELETE", f"{path}/consents/tax", status=204))
    assert withdrawn["code"] == "not_agreed"


run(check)
