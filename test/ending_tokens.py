#!/usr/bin/env python3
"""Ends a token just as it's used, on an idle server. Nothing may change once that's answered."""
from concurrent.futures import ThreadPoolExecutor

from client import call, run, send
from register import FIELD, TOKEN_ENDINGS, add_account, add_agencies, add_field, new_token

TAX_COPY = f"{FIELD}/copies/tax"


def target():
    return call("GET", f"{FIELD}/copies")["items"][0]["target_minutes"]


def check():
    add_agencies("business", "tax")
    add_field("business")
    call("PUT", TAX_COPY, {"target_minutes": 1600})
    account = add_account("tax")

    with ThreadPoolExecutor() as pool:
        for end_token in TOKEN_ENDINGS * 500:
            old, token = target(), new_token(account)
            writing = pool.submit(send, "PUT", TAX_COPY, {"target_minutes": old + 1}, token=token)
            end_token(account)
            seen = target()
            answered, _ = writing.result()
            assert (answered, seen) in [(200, old + 1), (401, old)], (end_token.__name__, answered, old, seen)
            assert target() == seen


run(check)
