"""What the scripts put in the register, and how much it may hold."""
from client import call

FIELD = "/fields/address"
WEEK = 7 * 24 * 60

# One field's quotas.
COPIES, TRANSFERS, WEEKLY_RUNS = 1000, 2000, 25_000


def add_agencies(*codes):
    for code in codes:
        call("POST", "/agencies", {"code": code, "name": code}, 201)


def add_field(source):
    call("POST", "/fields", {"code": "address", "name": "Address", "source": source}, 201)


def add_account(agency=None):
    """Adds that agency's steward, or else a coordinator, and returns the account's id."""
    role = {"role": "steward", "agency": agency} if agency else {"role": "coordinator"}
    return call("POST", "/accounts", {"name": "Mari", **role}, 201)["id"]


def new_token(account):
    return call("POST", f"/accounts/{account}/token", status=201)["token"]


def revoke_token(account):
    call("DELETE", f"/accounts/{account}/token", status=204)


# Each of these ends the token that an account has.
TOKEN_ENDINGS = [revoke_token, new_token]


def timing(minutes, duration):
    """Returns a transfer's schedule and duration. The minutes count from Monday at 00:00."""
    days = "mon tue wed thu fri sat sun".split()
    schedule = [f"{days[m // 1440]} {m // 60 % 24:02}:{m % 60:02}" for m in minutes]
    return {"schedule": schedule, "duration_minutes": duration}
