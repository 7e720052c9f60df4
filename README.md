# When Corrections Arrive

Government agencies copy data from each other's registers on a schedule, often by way of a third. So
a corrected business address can take days to reach everyone, and a slow route can even bring the old
one back. This HTTP service follows those schedules. It predicts when a correction reaches each
agency, and where an old value could return. It keeps the schedules in Postgres, and never sees the
data itself.

## The words that it uses

- A **field** is one piece of data, such as the business address. One agency is its authoritative
  **source**, and that's where a **correction** is made.
- Any other agency may hold a **copy** of the field. The copy's **target** is the most minutes that a
  correction should take to **settle** there, which means that it has arrived and stays.
- A **transfer** fills a copy on a weekly schedule, from the source or from another copy. It goes from
  a **sender** to a **receiver**, and belongs to the receiver.
- A **run** is one time that a transfer happens. It reads the sender's value as it begins, and that
  value **lands** in the receiver's copy once the transfer's duration has passed.
- A **steward** looks after one agency's fields, copies and transfers.
- A **coordinator** may act for any agency, and also adds agencies and accounts, and **approves**
  copies. Only an approved copy may be copied from, and it needs a chain of transfers from the source.
  Account 1 is the first coordinator, and its token is the setting `ADMIN_TOKEN`.

## Running it

It needs Postgres 14 or later. Set `DATABASE_URL` to your database, or leave it unset and
`with-database` runs one for development. Run these in bash, from the top of the project:

    stet build
    export ADMIN_TOKEN=$(openssl rand -hex 16)
    kit/bin/with-database tmp/main &
    curl -s --retry 30 --retry-delay 1 --retry-connrefused 127.0.0.1:8080/healthz   # Wait for it.

The server listens on 127.0.0.1:8080, unless you set `HOST` or `PORT`. It won't start without an
`ADMIN_TOKEN` of at least 16 bytes, and that can't sign in if it ends in a space or a newline.
`/healthz` only says that the server is running, and not that it can reach the database.

## An example

The police copy addresses from the business register twice a week, and also from the tax board. These
calls register that on an empty database, and each prints its reply.

    call() { curl -sS -X "$1" "127.0.0.1:8080$2" -H "Authorization: Bearer $ADMIN_TOKEN" ${3:+--json "$3"}; echo; }
    call POST /agencies '{"code": "business", "name": "Business Register"}'
    call POST /agencies '{"code": "tax", "name": "Tax and Customs Board"}'
    call POST /agencies '{"code": "police", "name": "Police and Border Guard Board"}'
    call POST /fields '{"code": "address", "name": "Business address", "source": "business"}'
    call PUT /fields/address/copies/tax '{"target_minutes": 11000}'
    call PUT /fields/address/copies/police '{"target_minutes": 7300}'
    call POST /fields/address/transfers '{"sender": "business", "receiver": "tax", "schedule": ["tue 02:00"], "duration_minutes": 30}'
    call PUT /fields/address/copies/tax/approval
    call POST /fields/address/transfers '{"sender": "business", "receiver": "police", "schedule": ["mon 12:00", "wed 12:00"], "duration_minutes": 10}'
    call POST /fields/address/transfers '{"sender": "tax", "receiver": "police", "schedule": ["mon 22:00"], "duration_minutes": 240}'

A **forecast** follows one correction. This one is made on a Monday, at 11:00 in Estonia:

    call GET '/fields/address/forecast?corrected_at=2027-03-01T09:00:00Z'

Here is the reply, with line breaks added:

```json
{"field": "address", "source": "business", "corrected_at": "2027-03-01T11:00:00+02:00", "copies": [
  {"agency": "police", "is_approved": false,
   "first_arrival": {"transfer": 2, "sender": "business",
     "begins_at": "2027-03-01T12:00:00+02:00", "lands_at": "2027-03-01T12:10:00+02:00"},
   "settles_at": "2027-03-03T12:10:00+02:00",
   "delay_minutes": 2950, "target_minutes": 7300, "meets_target": true,
   "overwrites": [
     {"corrected_at": "2027-03-01T11:00:00+02:00",
      "new_value": {"transfer": 2, "sender": "business",
        "begins_at": "2027-03-01T12:00:00+02:00", "lands_at": "2027-03-01T12:10:00+02:00"},
      "old_value": {"transfer": 3, "sender": "tax",
        "begins_at": "2027-03-01T22:00:00+02:00", "lands_at": "2027-03-02T02:00:00+02:00"},
      "runs": 1}]},
  {"agency": "tax", "is_approved": true,
   "first_arrival": {"transfer": 1, "sender": "business",
     "begins_at": "2027-03-02T02:00:00+02:00", "lands_at": "2027-03-02T02:30:00+02:00"},
   "settles_at": "2027-03-02T02:30:00+02:00",
   "delay_minutes": 930, "target_minutes": 11000, "meets_target": true, "overwrites": []}]}
```

The correction reaches the police at 12:10. The tax board's old address overwrites it on Tuesday at
02:00, so it only settles on Wednesday at 12:10.

The **findings** give the worst that can happen to a correction in any minute of the coming year.
Here they list that overwrite, and say that the police can miss their target:

    call GET /fields/address/findings

## A proposal, from start to end

A **proposal** shows what a change to the transfers would do before it's made. It can be applied once
each agency that receives one of those transfers has given its **consent**. This goes on from the
example above. The tax board's steward proposes that the police stop copying from tax, and that tax
copies a day earlier.

    as() { local ADMIN_TOKEN=$1; shift; call "$@"; }
    steward() {
      id=$(call POST /accounts "{\"name\": \"Mari\", \"role\": \"steward\", \"agency\": \"$1\"}" | tr -dc 0-9)
      call POST "/accounts/$id/token" | cut -d'"' -f4
    }
    tax=$(steward tax) police=$(steward police)

    as "$tax" POST /fields/address/proposals '{"title": "Stop the slow route", "remove": [3],
      "reschedule": [{"id": 1, "schedule": ["mon 02:00"], "duration_minutes": 30}]}'
    as "$police" GET /proposals                                  # It waits for the police, and for tax.
    as "$police" GET /fields/address/proposals/1/impact          # The police would meet their target.
    as "$police" GET '/fields/address/proposals/1/forecast?corrected_at=2027-03-01T09:00:00Z'
    as "$police" PUT /fields/address/proposals/1/consents/police
    as "$tax" POST /fields/address/proposals/1/apply             # 409 not_agreed: proposing isn't consenting.
    as "$tax" PUT /fields/address/proposals/1/consents/tax
    as "$tax" POST /fields/address/proposals/1/apply             # Its status is now "applied".
    call GET '/fields/address/forecast?corrected_at=2027-03-01T09:00:00Z'   # It's the one that was shown.

Any other change to the field in the meantime would have made the proposal `outdated`, and its author
would have had to propose it again.

## Routes

Every route but `/healthz` needs a bearer token, so "anyone" below means anyone who has one. Where the
table names an agency, its stewards and any coordinator may call the route. A list answers with
`items` and `next`. It takes a `limit`, and `after`, which is the last page's `next`.

A name in a query or a body that the route doesn't take gets 400, with the `code` `unknown_name` and
the name in `field`. A route that takes no body accepts an empty one or `{}`, and answers 400 to any
other. `/healthz` ignores both.

| Route | Who | Body or query |
|-|-|-|
| `POST /agencies` | coordinator | `code`, `name` |
| `GET`, `POST /accounts` | coordinator | `name`, `role` (`steward` or `coordinator`), a steward's `agency` |
| `POST`, `DELETE /accounts/:id/token` | coordinator | |
| `POST /fields`, `DELETE /fields/:field` | the source | `code`, `name`, `source` |
| `PUT /fields/:field/source` | coordinator | `agency` |
| `PUT`, `DELETE /fields/:field/copies/:agency` | that agency | `target_minutes` |
| `PUT`, `DELETE /fields/:field/copies/:agency/approval` | coordinator | |
| `POST /fields/:field/transfers` | the receiver | `sender`, `receiver`, `schedule`, `duration_minutes` |
| `PUT`, `DELETE /fields/:field/transfers/:id` | the receiver | `schedule`, `duration_minutes` |
| `GET /agencies`, `/fields`, `/fields/:field`, and its `/copies` and `/transfers` | anyone | |
| `GET /fields/:field/forecast` | anyone | `corrected_at`, which is now by default |
| `GET /fields/:field/findings` | anyone | `from`, now by default, and `weeks`, 1 to 53 and 53 by default |
| `GET /findings` | coordinator | the same, for each field |
| `POST /fields/:field/proposals` | anyone | `title`, and 1 to 50 entries in `add`, `reschedule` and `remove` |
| `GET /fields/:field/proposals`, and `/:id` | anyone | |
| `GET /fields/:field/proposals/:id/forecast`, `/findings` | anyone | as for the field's own |
| `GET /fields/:field/proposals/:id/impact` | anyone | `from` and `weeks`, as for findings |
| `PUT`, `DELETE /fields/:field/proposals/:id/consents/:agency` | that agency | |
| `POST /fields/:field/proposals/:id/apply` | the author, or a coordinator | |
| `DELETE /fields/:field/proposals/:id` | the same | |
| `GET /proposals` | anyone | |

A schedule is a list of times such as `"mon 02:30"`, on Estonian clocks with summer time. Other times
are RFC 3339, so write a `+` in a query as `%2B`. A time in a query has to be in the years 2000 to
2999 in UTC, even if it came from a finding.

- A **forecast** follows one correction. For each copy it has the run of its `first_arrival`, and
  `settles_at`, from when the copy holds it for good. The first is null if that doesn't happen in 69
  weeks, and the second if it can't be counted on in 52 (see NOTES.md). A target is met if the
  correction settles within it.
- **Findings** cover a correction in any minute of those weeks. Each of the `missed_targets` and
  `overwrites` has a `corrected_at`, whose forecast shows it happening, if that's within 69 weeks.
- An **overwrite** has a transfer's first run that lands an `old_value`, a run that had brought the
  `new_value`, and how many of the transfer's `runs` do that.
- A **proposal** has transfers to `add`, others to `reschedule` (`id`, `schedule` and
  `duration_minutes`) and ids to `remove`. Only their result has to keep the rules. Its `status` is
  `open`, `outdated` or `applied`. While it's open, `waiting_for` lists each receiver of those
  transfers that hasn't consented. A consent lapses with the token that last gave it.
- An **impact** lists the `copies` whose `before` and `after` differ. Each side has
  `worst_delay_minutes`, which is null if a correction never settles, `meets_target`, and the ids of
  the transfers that the copy is `overwritten_by`.
- `GET /proposals` lists those that wait for the steward's agency, or every open one for a
  coordinator, each with its `field`. Applied ones stay in the field's list until it's removed.
- A **handover**, `PUT /fields/:field/source`, makes `agency` the field's source, and the sender of
  each transfer that read from the old one. It answers with the field. No arrival moves and applied
  proposals stay as they were written, but open ones become `outdated`. It gets 409
  `writes_to_source` while that agency holds a copy. Naming the present source changes nothing.

A change that breaks a rule gets 409, with a `code`: `writes_to_source`, `untraced_copy`,
`unapproved_sender`, `no_copy`, `still_copied`, `code_taken` or `over_quota`. A proposal's routes
also have `not_agreed`, `outdated`, `already_applied` and `old_setting`.

## Retrying a write

Give each write a new, random `idempotency-key` header. If you get no reply, or a 5xx, send the very
same request again with the same key, from the same account. A key lasts 24 hours from the write,
and in that time:
- A repeat changes nothing. It gets the first reply, with the header `x-already-done`, even if that
  is out of date. But if the reply had a field, a transfer or a proposal that has since been removed,
  it gets 409 `already_done`, whoever has registered the field's code since. The transfers that a
  proposal names don't count for that.
- A different request with that key gets 409 `key_reused`.
- A write that was refused doesn't use up its key.

After 24 hours, or with no key, a retry is a new write, and can undo a later one.

The one exception is `POST /accounts/:id/token`, which ignores the key, since tokens aren't stored.
Each retry hands out a new token, and ends the one before.

## Changing `ADMIN_TOKEN`

Account 1's only token is `ADMIN_TOKEN`, so the routes that replace and revoke tokens refuse that
account with 409 `token_is_setting`. To end its token, change the setting to a new random value, and
restart every server. Any number of servers can share the database, so you can restart them in turn.

The first to start with the new setting ends the old token's consents for good. A server that still
has the old setting then answers 409 `old_setting` to a consent by account 1, and to applying a
proposal that has one. Use a new server for those, or restart the old one if you've called the change
off. A start that can't open its port ends those consents too, but they can be given again at once.

## After a leak

`DELETE /accounts/:id/token` revokes an account's token, and `POST` replaces it. If it's
`ADMIN_TOKEN` that has leaked, change it as above.

Once a revocation or a replacement is answered, nothing that was sent with the old token changes
anything, so you can trust what you then look at.

A thief with a coordinator's token, such as `ADMIN_TOKEN`, can add accounts and give a token to any
other, even one that you've just revoked. So if one of those leaks:
1. Stop every server. Change `ADMIN_TOKEN`, and start one server that only you can reach.
2. Page through `GET /accounts`, and revoke the token of every account but the first. Don't reuse
   an `idempotency-key`, since a repeat gets its 204 and revokes nothing.
3. Hand out new tokens for the accounts that you know, and start the other servers with the new
   setting.

Each consent that those tokens gave lapses, so open proposals need them again.

## Limits

- The code of an agency or a field has 1 to 64 lower-case letters, digits or hyphens. A name has 1 to
  200 characters.
- A page has up to 100 items, or 10 in `GET /findings`. That's also the default `limit`, and a larger
  one gets 400.
- An agency may be the source of 10,000 fields, counting those that were handed over to it.
- A run may take from 1 minute to 4 weeks (40,320 minutes), and a target may be up to 52 weeks.
- A field may have 1,000 copies, 2,000 transfers and 25,000 runs a week, and its findings then take
  a few seconds and 100 to 150 MB.
- Agencies share a field's quotas, and a copy counts before it's approved. So one steward can use
  them up, until a coordinator removes a transfer.
- An account may have 20 unapplied proposals on a field. A proposal's body may be 640 KiB, which has
  room for all of a field's runs. A page of 100 such proposals holds up one core for about a second.
- Applied proposals have no quota. A title can't be empty, and only the body's size limits it.
- A forecast, findings or an impact that takes over 30 seconds gets 504. A page of `GET /findings`
  shares one such limit, so ask for a smaller `limit` after a 504.
- There's no rate limit. A caller who asks for a full field's findings dozens of times at once can
  use 2 GB and make other requests time out, until a coordinator revokes their token.

## What's proved, and what's tested

Each proof covers one step. The code that hands one step's answer to the next is only tested, so a
whole forecast or preview isn't proved. Nor is the SQL: that it reads and writes the right rows is
only tested.

These things are proved of forecasts and findings, for every input:
- Each run that's followed lands exactly once, in its transfer's receiver, and delivers what the
  sender held in the minute before it began. A copy holds what landed last. When the runs begin and
  land is only tested.
- Given what lands in a copy in the weeks that are followed:
  - Its first arrival and its worst delay are exact to the minute.
  - It meets its target exactly when no correction is late in those weeks, and it isn't in doubt
    after them (see NOTES.md). Deciding which copies are in doubt is only tested.
  - Every transfer that lands an old value after a newer one is found, and no other. Its `old_value`
    is its first such run, and `runs` counts them all.
- Once the server finds no old value left in a copy or upstream of it, none can land there later.
  That it follows the runs for long enough is only tested.

These are proved of changes:
- The check of a field's lineage passes exactly when no transfer writes to the source, each reads from the source
  or an approved copy, and every approved copy has a chain of transfers from the source.
- Every handover, and every change to a field's copies or transfers, is followed by that check on the
  same field, against the source that it then has. That a change which fails it is undone is only
  tested.
- The permission checks let a steward act only for their own agency, and apply or delete only their
  own proposals. Knowing who the caller is, and that each route makes the right check, is only tested.

These are proved of proposals:
- Working out a proposal's result adds, removes and reschedules the transfers that it names, and
  keeps every other as it was. That the previews follow each of those transfers once, and that
  applying saves the same ones, is only tested.
- Working out who must consent gives exactly the receivers of the transfers that it names, and the
  result changes no other agency's transfers. Keeping `waiting_for` up to date is only tested.
- Applying changes transfers only if the proposal was found open, and only on behalf of agencies
  whose consent to it was found. Finding which consents stand is only tested.

The rest is only tested:
- **Times.** Turning schedules into runs is compared with a calendar of the tests' own, at every
  change of the clocks from 2002 to 3002.
- **Whole answers.** For generated fields, forecasts, findings and impacts are compared with a model
  that follows every run for eight years.
- **Copies behind a loop.** A copy with an old value still upstream is taken to keep a correction for
  good, if a whole year brought it only recent values. src/horizon.stet gives the reason, and rule 5
  in NOTES.md rests on it for such a copy.
- **Changes.** Generated sequences of changes, handovers, proposals and consents are compared with a
  model, and those made at once have to end as some order of them does. That tests which are
  accepted, that each takes effect whole, that a handover moves no arrival, and that applying saves
  what was previewed. Each quota is tried at its limit.
- **Every route.** Each is tried as another agency's steward, and with names and bodies that it
  doesn't take. Each that writes is repeated with its key.
- **Tokens and consents that end.** Tests try to sign in, write and apply proposals as and after they
  end, and follow a consent through changes of `ADMIN_TOKEN` on two servers.

The database also refuses a stored token for account 1, and any copy or transfer that would write
over a source. But a write made directly in SQL could leave an approved copy untraced. That runs are
followed in order of landing is checked as the program runs.
