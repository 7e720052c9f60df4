#!/usr/bin/env python3
"""Ends a consent or a token during a write. Nothing may change once that's answered.

A lock on the transfers holds the write up after it has read its token and any consents.
"""
import os
import subprocess
import time
from concurrent.futures import ThreadPoolExecutor

from client import call, run

FIELD = "/fields/address"
PSQL = ["psql", "-XAtq", os.environ["DATABASE_URL"]]


def wait_until_blocked(requests):
    """Returns once each of the requests has been answered, or is waiting for a lock."""
    query = "select count(*) from pg_stat_activity where datname = current_database() and wait_event_type = 'Lock'"
    for _ in range(200):
        answered = sum(request.done() for request in requests)
        if answered + int(subprocess.check_output(PSQL + ["-c", query])) == len(requests):
            return
        time.sleep(0.05)
    raise SystemExit("the requests neither ended nor waited")


def race(write, end):
    def end_and_look():
        end()
        return call("GET", f"{FIELD}/transfers")

    with ThreadPoolExecutor() as pool:
        with subprocess.Popen(PSQL, stdin=subprocess.PIPE, stdout=subprocess.PIPE, text=True) as lock:
            print("begin; select id from transfer for update;", file=lock.stdin, flush=True)
            assert lock.stdout.readline() == "1\n"
            writing = pool.submit(write)
            wait_until_blocked([writing])
            assert not writing.done()
            ending = pool.submit(end_and_look)
            wait_until_blocked([writing, ending])

    assert call("GET", f"{FIELD}/transfers") == ending.result()
    return writing.result()


def race_proposal(accounts, duration, end):
    signer, author = [call("POST", f"/accounts/{id}/token", status=201)["token"] for id in accounts]
    entry = {"id": 1, "schedule": ["mon 12:00"], "duration_minutes": duration}
    proposal = call("POST", f"{FIELD}/proposals", {"title": "Slower", "reschedule": [entry]}, 201, token=author)
    path = f"{FIELD}/proposals/{proposal['id']}"
    call("PUT", f"{path}/consents/tax", status=204, token=signer)
    return race(lambda: call("POST", f"{path}/apply", status=None, token=author), lambda: end(path))


def race_handover(agency, method, status):
    account = call("POST", "/accounts", {"name": "Jaan", "role": "coordinator"}, 201)
    path = f"/accounts/{account['id']}/token"
    token = call("POST", path, status=201)["token"]
    return race(
        lambda: call("PUT", f"{FIELD}/source", {"agency": agency}, token=token),
        lambda: call(method, path, status=status),
    )


def check():
    for code in ["business", "tax", "registry"]:
        call("POST", "/agencies", {"code": code, "name": code}, 201)
    call("POST", "/fields", {"code": "address", "name": "Address", "source": "business"}, 201)
    call("PUT", f"{FIELD}/copies/tax", {"target_minutes": 60})
    transfer = {"sender": "business", "receiver": "tax", "schedule": ["mon 12:00"], "duration_minutes": 1}
    call("POST", f"{FIELD}/transfers", transfer, 201)
    steward = {"name": "Mari", "role": "steward", "agency": "tax"}
    accounts = [call("POST", "/accounts", steward, 201)["id"] for _ in range(2)]

    # The end of a token waits for the proposal, and a withdrawal stops it.
    for id in accounts:
        for method, status in [("DELETE", 204), ("POST", 201)]:
            applied = race_proposal(accounts, id + status, lambda _: call(method, f"/accounts/{id}/token", status=status))
            assert applied["status"] == "applied"

    withdrawn = race_proposal(accounts, 5, lambda path: call("DELETE", f"{path}/consents/tax", status=204))
    assert withdrawn["code"] == "not_agreed"

    # The end of a token waits for a handover too.
    for agency, method, status in [("registry", "DELETE", 204), ("business", "POST", 201)]:
        assert race_handover(agency, method, status)["source"] == agency

    # And for a steward's own change.
    for method, status, duration in [("DELETE", 204, 99), ("POST", 201, 98)]:
        path = f"/accounts/{accounts[0]}/token"
        token = call("POST", path, status=201)["token"]
        timing = {"schedule": ["mon 12:00"], "duration_minutes": duration}
        race(lambda: call("PUT", f"{FIELD}/transfers/1", timing, token=token), lambda: call(method, path, status=status))


run(check)
