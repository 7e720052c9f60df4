#!/usr/bin/env python3
"""Ends a token just as it's used, on an idle server. Nothing may change once that's answered."""
from concurrent.futures import ThreadPoolExecutor

from client import call, run, send

COPIES = "/fields/address/copies"


def new_token(account):
    return call("POST", f"/accounts/{account}/token", status=201)["token"]


def target():
    return call("GET", COPIES)["items"][0]["target_minutes"]


def check():
    for code in ["business", "tax"]:
        call("POST", "/agencies", {"code": code, "name": code}, 201)
    call("POST", "/fields", {"code": "address", "name": "Address", "source": "business"}, 201)
    call("PUT", f"{COPIES}/tax", {"target_minutes": 1600})
    account = call("POST", "/accounts", {"name": "Mari", "role": "steward", "agency": "tax"}, 201)["id"]

    with ThreadPoolExecutor() as pool:
        for method, status in [("DELETE", 204), ("POST", 201)] * 500:
            old, token = target(), new_token(account)
            writing = pool.submit(send, "PUT", f"{COPIES}/tax", {"target_minutes": old + 1}, token=token)
            call(method, f"/accounts/{account}/token", status=status)
            seen = target()
            answered, _ = writing.result()
            assert (answered, seen) in [(200, old + 1), (401, old)], (method, answered, old, seen)
            assert target() == seen


run(check)
