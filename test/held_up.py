#!/usr/bin/env python3
"""Ends a consent or a token during a write. Nothing may change once that's answered.

A lock on the transfers holds the write up after it has read its token and any consents.
"""
import itertools
import subprocess
import time
from concurrent.futures import ThreadPoolExecutor

from client import PSQL, call, run, run_sql
from register import FIELD, TOKEN_ENDINGS, add_account, add_agencies, add_field, new_token, timing

DURATIONS = itertools.count(1)


def new_timing():
    """No two have the same duration, so each write that's saved shows in the list of transfers."""
    return timing([12 * 60], next(DURATIONS))


def wait_until_blocked(requests):
    """Returns once each of the requests has been answered, or is waiting for a lock."""
    query = "select count(*) from pg_stat_activity where datname = current_database() and wait_event_type = 'Lock'"
    for _ in range(200):
        answered = sum(request.done() for request in requests)
        if answered + int(run_sql(query)) == len(requests):
            return
        time.sleep(0.05)
    raise SystemExit("the requests neither ended nor waited")


def race(write, end):
    """Calls `end` while `write` is held up, and returns the write's reply."""

    def end_and_look():
        end()
        return call("GET", f"{FIELD}/transfers")

    with ThreadPoolExecutor() as pool:
        with subprocess.Popen(PSQL, stdin=subprocess.PIPE, stdout=subprocess.PIPE, text=True) as lock:
            print("begin; select id from transfer for update;", file=lock.stdin, flush=True)
            assert lock.stdout.readline() == "1\n"
            writing = pool.submit(write)
            wait_until_blocked([writing])
            assert not writing.done()
            ending = pool.submit(end_and_look)
            wait_until_blocked([writing, ending])

    assert call("GET", f"{FIELD}/transfers") == ending.result()
    return writing.result()


def race_proposal(signer, author, end):
    """Races applying a proposal that tax has consented to. `end` is given the proposal's path."""
    of_signer, of_author = new_token(signer), new_token(author)
    body = {"title": "Slower", "reschedule": [{"id": 1, **new_timing()}]}
    proposal = call("POST", f"{FIELD}/proposals", body, 201, token=of_author)
    path = f"{FIELD}/proposals/{proposal['id']}"
    call("PUT", f"{path}/consents/tax", status=204, token=of_signer)
    return race(lambda: call("POST", f"{path}/apply", status=None, token=of_author), lambda: end(path))


def race_own_token(account, end_token, path, body):
    """Races a PUT, which has to get 200, against the end of the token that sent it."""
    token = new_token(account)
    return race(lambda: call("PUT", path, body, token=token), lambda: end_token(account))


def check_ending_waits_for_proposal():
    signer, author = add_account("tax"), add_account("tax")
    for account, end_token in itertools.product([signer, author], TOKEN_ENDINGS):
        assert race_proposal(signer, author, lambda _: end_token(account))["status"] == "applied"


def check_withdrawal_stops_proposal():
    def withdraw_consent(path):
        call("DELETE", f"{path}/consents/tax", status=204)

    assert race_proposal(add_account("tax"), add_account("tax"), withdraw_consent)["code"] == "not_agreed"


def check_ending_waits_for_handover():
    for agency, end_token in zip(["registry", "business"], TOKEN_ENDINGS):
        field = race_own_token(add_account(), end_token, f"{FIELD}/source", {"agency": agency})
        assert field["source"] == agency


def check_ending_waits_for_rescheduling():
    steward = add_account("tax")
    for end_token in TOKEN_ENDINGS:
        race_own_token(steward, end_token, f"{FIELD}/transfers/1", new_timing())


def check():
    add_agencies("business", "tax", "registry")
    add_field("business")
    call("PUT", f"{FIELD}/copies/tax", {"target_minutes": 60})
    call("POST", f"{FIELD}/transfers", {"sender": "business", "receiver": "tax", **new_timing()}, 201)

    check_ending_waits_for_proposal()
    check_withdrawal_stops_proposal()
    check_ending_waits_for_handover()
    check_ending_waits_for_rescheduling()


run(check)
