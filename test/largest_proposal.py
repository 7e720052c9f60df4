#!/usr/bin/env python3
"""Takes a field to every quota by one proposal in the built server, lists a page of such, and hands it over."""
import json

from client import call, run, run_sql, timed
from register import COPIES, FIELD, TRANSFERS, WEEK, WEEKLY_RUNS, add_account, add_agencies, new_token, timing

ENTRIES, LARGEST_BODY, PAGE, PER_AUTHOR = 50, 655_360, 100, 20
VIEWS = ["forecast?corrected_at=2027-01-03T21:59:00Z", "findings?from=2999-12-31T00:00:00Z"]

# The copies make one chain, and the other transfers send old values back up it. largest.py builds
# such a field by requests, which takes much longer.
FILL = f"""
insert into agency select 'a' || n, 'An agency' from generate_series(0, {COPIES}) n;
insert into field values ('address', 'Address', 'a0');
insert into field_copy select 'address', 'a' || n, 60, true from generate_series(1, {COPIES}) n;
insert into transfer (field, sender, receiver, schedule, duration_minutes)
select 'address', 'a' || n - 1, 'a' || n, array['mon ' || to_char(n * interval '1 min', 'HH24:MI')], 1
from generate_series(1, {COPIES}) n
union all select 'address', 'a' || n + 1, 'a' || n, array['tue 00:00'], 1
from generate_series(1, {TRANSFERS - COPIES - ENTRIES + 1}) n
"""


def slow_timing(runs):
    """Spreads that many runs over the week, each as long as a run may be."""
    return timing([601 * run % WEEK for run in range(runs)], 4 * WEEK)


def proposal(weekly_runs=WEEKLY_RUNS, reschedules=1):
    """Returns a body that would leave the field with that many runs."""
    adds = ENTRIES - reschedules
    spare = weekly_runs - (TRANSFERS - ENTRIES + 1)
    runs = [spare // adds + (n < spare % adds) for n in range(adds)]
    add = [{"sender": f"a{COPIES}", "receiver": f"a{n + 1}", **slow_timing(runs[n])} for n in range(adds)]
    reschedule = [{"id": COPIES - n, **slow_timing(1)} for n in range(reschedules)]
    return {"title": "Loops", "add": add, "reschedule": reschedule}


def hand_over(agency):
    source = call("GET", FIELD)["source"]
    before = json.dumps([call("GET", f"{FIELD}/{view}") for view in VIEWS])
    timed("PUT", f"{FIELD}/source", {"agency": agency}, key=agency)
    after = json.dumps([call("GET", f"{FIELD}/{view}") for view in VIEWS])
    assert after == before.replace(f'"{source}"', f'"{agency}"')
    assert call("GET", "/proposals")["items"] == []


def check():
    run_sql(FILL)
    for too_much in [proposal(weekly_runs=WEEKLY_RUNS + 1), proposal(reschedules=0)]:
        assert call("POST", f"{FIELD}/proposals", too_much, 409)["code"] == "over_quota"

    body = proposal()
    body["title"] += "x" * (LARGEST_BODY - len(json.dumps(body)))
    made = timed("POST", f"{FIELD}/proposals", body, 201, key="A")
    assert call("POST", f"{FIELD}/proposals", body, 201, key="A") == made
    assert len(made["waiting_for"]) == ENTRIES

    for _ in range(PAGE // PER_AUTHOR):
        steward = new_token(add_account("a1"))
        for _ in range(PER_AUTHOR):
            call("POST", f"{FIELD}/proposals", body, 201, token=steward)
    for path in [f"{FIELD}/proposals", "/proposals"]:
        page = timed("GET", path, token=steward)
        assert len(page["items"]) == PAGE and page["next"]

    path = f"{FIELD}/proposals/{made['id']}"
    shown = [timed("GET", f"{path}/{view}") for view in VIEWS]
    assert timed("GET", f"{path}/impact")["copies"]
    for agency in made["waiting_for"]:
        call("PUT", f"{path}/consents/{agency}", status=204)
    applied = timed("POST", f"{path}/apply", key="B")
    assert applied["status"] == "applied" and call("POST", f"{path}/apply", key="B") == applied
    assert [call("GET", f"{FIELD}/{view}") for view in VIEWS] == shown
    assert call("GET", "/proposals")["items"] == []

    # Now the field is full on both sides.
    slower = {"title": "Slower", "reschedule": [{"id": 1, **slow_timing(1)}]}
    last = call("POST", f"{FIELD}/proposals", slower, 201)
    timed("GET", f"{FIELD}/proposals/{last['id']}/impact")
    add_agencies("registry")
    hand_over("registry")

    # The largest handover has every transfer to change.
    run_sql("update transfer set sender = 'registry'")
    hand_over("a0")


run(check)
