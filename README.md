# When Corrections Arrive

An HTTP service that follows the scheduled copies between government registers. It predicts when a
corrected field reaches each agency, and where old values could return. It keeps schedules and
targets in Postgres, and never sees the fields' values.

## Running it

It needs Postgres 14 or later. Build it with `stet build`, and then:

    export ADMIN_TOKEN=$(openssl rand -hex 16)   # the first coordinator's token
    kit/bin/with-database tmp/main &             # on a development database, or set DATABASE_URL

It listens on 127.0.0.1:8080, unless you set `HOST` or `PORT`. `/healthz` only says that the server
is running, and not that it can reach the database. `ADMIN_TOKEN` can't sign in if it ends in a space
or a newline.

## An example

The police copy addresses from the business register twice a week, and also from the tax board.

    call() { curl -sS -X "$1" "127.0.0.1:8080$2" -H "Authorization: Bearer $ADMIN_TOKEN" ${3:+--json "$3"}; echo; }
    call POST /agencies '{"code": "business", "name": "Business Register"}'
    call POST /agencies '{"code": "tax", "name": "Tax and Customs Board"}'
    call POST /agencies '{"code": "police", "name": "Police and Border Guard Board"}'
    call POST /fields '{"code": "address", "name": "Business address", "source": "business"}'
    call PUT /fields/address/copies/tax '{"target_minutes": 11000}'
    call PUT /fields/address/copies/police '{"target_minutes": 7300}'
    call POST /fields/address/transfers '{"sender": "business", "receiver": "tax", "schedule": ["tue 02:00"], "duration_minutes": 30}'
    call PUT /fields/address/copies/tax/approval
    call POST /fields/address/transfers '{"sender": "business", "receiver": "police", "schedule": ["mon 12:00", "wed 12:00"], "duration_minutes": 10}'
    call POST /fields/address/transfers '{"sender": "tax", "receiver": "police", "schedule": ["mon 22:00"], "duration_minutes": 240}'
    call GET '/fields/address/forecast?corrected_at=2027-03-01T09:00:00Z'
    call GET /findings

The forecast says that a correction made on Monday at 11:00 reaches the police at 12:10. The tax
board's old address overwrites it on Tuesday at 02:00, so it only settles on Wednesday at 12:10. The
findings say that the same route can make the police miss their target.

## A proposal, from start to end

A proposal shows what a change would do before it's made. Here the tax board's steward proposes that
the police stop copying from tax, and that tax copies a day earlier. Each of the two has to consent.

    as() { local ADMIN_TOKEN=$1; shift; call "$@"; }
    steward() {
      id=$(call POST /accounts "{\"name\": \"Mari\", \"role\": \"steward\", \"agency\": \"$1\"}" | tr -dc 0-9)
      call POST "/accounts/$id/token" | cut -d'"' -f4
    }
    tax=$(steward tax) police=$(steward police)

    as "$tax" POST /fields/address/proposals '{"title": "Stop the slow route", "remove": [3],
      "reschedule": [{"id": 1, "schedule": ["mon 02:00"], "duration_minutes": 30}]}'
    as "$police" GET /proposals                                  # It waits for the police, and for tax.
    as "$police" GET /fields/address/proposals/1/impact          # The police would meet their target.
    as "$police" GET '/fields/address/proposals/1/forecast?corrected_at=2027-03-01T09:00:00Z'
    as "$police" PUT /fields/address/proposals/1/consents/police
    as "$tax" POST /fields/address/proposals/1/apply             # 409 not_agreed: proposing isn't consenting.
    as "$tax" PUT /fields/address/proposals/1/consents/tax
    as "$tax" POST /fields/address/proposals/1/apply             # Its status is now "applied".
    call GET '/fields/address/forecast?corrected_at=2027-03-01T09:00:00Z'   # It's the one that was shown.

Any other change to the field in the meantime would have made the proposal `outdated`, and its author
would have had to propose it again.

## Routes

Every route but `/healthz` needs a bearer token. A steward acts for their own agency, and a
coordinator for any. A list takes `limit` and `after`, which is the last page's `next`.

A name in a query or a body that the route doesn't take gets 400, with the `code` `unknown_name` and
the name in `field`. A route that takes no body accepts an empty one or `{}`, and answers 400 to any
other. `/healthz` ignores both.

| Route | Who | Body or query |
|-|-|-|
| `POST /agencies` | coordinator | `code`, `name` |
| `GET`, `POST /accounts` | coordinator | `name`, `role` (`steward` or `coordinator`), a steward's `agency` |
| `POST`, `DELETE /accounts/:id/token` | coordinator | |
| `POST /fields`, `DELETE /fields/:field` | the source | `code`, `name`, `source` |
| `PUT /fields/:field/source` | coordinator | `agency` |
| `PUT`, `DELETE /fields/:field/copies/:agency` | that agency | `target_minutes` |
| `PUT`, `DELETE /fields/:field/copies/:agency/approval` | coordinator | |
| `POST /fields/:field/transfers` | the receiver | `sender`, `receiver`, `schedule`, `duration_minutes` |
| `PUT`, `DELETE /fields/:field/transfers/:id` | the receiver | `schedule`, `duration_minutes` |
| `GET /agencies`, `/fields`, `/fields/:field`, and its `/copies` and `/transfers` | anyone | |
| `GET /fields/:field/forecast` | anyone | `corrected_at`, which is now by default |
| `GET /fields/:field/findings` | anyone | `from`, now by default, and `weeks`, 1 to 53 and 53 by default |
| `GET /findings` | coordinator | the same, for each field |
| `POST /fields/:field/proposals` | anyone | `title`, and 1 to 50 entries in `add`, `reschedule` and `remove` |
| `GET /fields/:field/proposals`, and `/:id` | anyone | |
| `GET /fields/:field/proposals/:id/forecast`, `/findings` | anyone | as for the field's own |
| `GET /fields/:field/proposals/:id/impact` | anyone | `from` and `weeks`, as for findings |
| `PUT`, `DELETE /fields/:field/proposals/:id/consents/:agency` | that agency | |
| `POST /fields/:field/proposals/:id/apply` | the author, or a coordinator | |
| `DELETE /fields/:field/proposals/:id` | the same | |
| `GET /proposals` | anyone | |

Schedules are in Estonian time. Other times are RFC 3339, so write a `+` in a query as `%2B`. A time
in a query has to be in the years 2000 to 2999 in UTC, even if it came from a finding.

- A **forecast** follows one correction. For each copy it has the run of its `first_arrival`, and
  `settles_at`, from when the copy holds it for good. The first is null if that doesn't happen in 69
  weeks, and the second if it can't be counted on in 52 (see NOTES.md). A target is met if the
  correction settles within it.
- **Findings** cover a correction in any minute of those weeks. Each of the `missed_targets` and
  `overwrites` has a `corrected_at`, whose forecast shows it happening, if that's within 69 weeks.
- An **overwrite** has a transfer's first run that lands an `old_value`, a run that had brought the
  `new_value`, and how many of the transfer's `runs` do that.
- A **proposal** has transfers to `add`, others to `reschedule` (`id`, `schedule` and
  `duration_minutes`) and ids to `remove`. Only their result has to keep the rules. Its `status` is
  `open`, `outdated` or `applied`. While it's open, `waiting_for` lists each receiver of those
  transfers that hasn't consented. A consent lapses with the token that last gave it.
- An **impact** lists the `copies` whose `before` and `after` differ. Each side has
  `worst_delay_minutes`, which is null if a correction never settles, `meets_target`, and the ids of
  the transfers that the copy is `overwritten_by`.
- `GET /proposals` lists those that wait for the steward's agency, or every open one for a
  coordinator, each with its `field`. Applied ones stay in the field's list until it's removed.
- A **handover**, `PUT /fields/:field/source`, makes `agency` the field's source, and the sender of
  each transfer that read from the old one. It answers with the field. No arrival moves and applied
  proposals stay as they were written, but open ones become `outdated`. It gets 409
  `writes_to_source` while that agency holds a copy. Naming the present source changes nothing.

A change that breaks a rule gets 409, with a `code`: `writes_to_source`, `untraced_copy`,
`unapproved_sender`, `no_copy`, `still_copied`, `code_taken` or `over_quota`. A proposal's routes
also have `not_agreed`, `outdated`, `already_applied` and `old_setting`.

## Retrying a write

Give each write a new, random `idempotency-key` header. If you get no reply, or a 5xx, send the very
same request again with the same key, from the same account. A key lasts 24 hours from the write,
and in that time:
- A repeat changes nothing. It gets the first reply, with the header `x-already-done`, even if that
  is out of date. But if the reply had a field, a transfer or a proposal that has since been removed,
  it gets 409 `already_done`, whoever has registered the field's code since. The transfers that a
  proposal names don't count for that.
- A different request with that key gets 409 `key_reused`.
- A write that was refused doesn't use up its key.

After 24 hours, or with no key, a retry is a new write, and can undo a later one.

The one exception is `POST /accounts/:id/token`, which ignores the key, since tokens aren't stored.
Each retry hands out a new token, and ends the one before.

## After a leak

For most accounts, `DELETE /accounts/:id/token` ends the token, and `POST` replaces it. Account 1's
only token is `ADMIN_TOKEN`, so both routes refuse it with 409 `token_is_setting`. To end that one,
change the setting to a new random value, and restart every server.

Once a revocation or a replacement is answered, nothing that was sent with the old token changes
anything, so you can trust what you then look at.

A thief with a coordinator's token, such as `ADMIN_TOKEN`, can add accounts and give a token to any
other, even one that you've just revoked. So if one of those leaks:
1. Stop every server. Change `ADMIN_TOKEN`, and start one server that only you can reach.
2. Page through `GET /accounts`, and revoke the token of every account but the first. Don't reuse
   an `idempotency-key`, since a repeat gets its 204 and revokes nothing.
3. Hand out new tokens for the accounts that you know, and start the other servers with the new
   setting.

Each consent that those tokens gave lapses, so open proposals need them again.

Starting a server with another `ADMIN_TOKEN` ends the old one's consents for good. A server that still
has the old setting then answers 409 `old_setting` to a consent by account 1, and to applying a
proposal that has one. Use a new server for those, or restart the old one if you've called the change
off. A start that can't open its port ends those consents too, but they can be given again at once.

## Limits

- An agency may be the source of 10,000 fields, counting those that were handed over to it.
- A run may take 4 weeks, and a target may be 52.
- A field may have 1,000 copies, 2,000 transfers and 25,000 runs a week, and its findings then take
  a few seconds and 100 to 150 MB.
- Agencies share a field's quotas, and a copy counts before it's approved. So one steward can use
  them up, until a coordinator removes a transfer.
- An account may have 20 unapplied proposals on a field. A proposal's body may be 640 KiB, which has
  room for all of a field's runs. A page of 100 such proposals holds up one core for about a second.
- Applied proposals have no quota, and only the body's size limits a title.
- A forecast, findings or an impact that takes over 30 seconds gets 504. A page of `GET /findings`
  shares one such limit, so ask for a smaller `limit` after a 504.
- There's no rate limit. A caller who asks for a full field's findings dozens of times at once can
  use 2 GB and make other requests time out, until a coordinator revokes their token.

## What's proved, and what's tested

Each proof covers one step. The code that hands one step's answer to the next is only tested, so a
whole forecast or preview isn't proved. Nor is the SQL: that it reads and writes the right rows is
only tested.

Proved of forecasts and findings, for every input:
- Each run that's followed lands exactly once, in its transfer's receiver, and delivers what the
  sender held in the minute before it began. A copy holds what landed last. When the runs begin and
  land is only tested.
- Given what lands in a copy in the weeks that are followed:
  - Its first arrival and its worst delay are exact to the minute.
  - It meets its target exactly when no correction is late in those weeks, and it isn't in doubt
    after them (see NOTES.md). Deciding which copies are in doubt is only tested.
  - Every transfer that lands an old value after a newer one is found, and no other. Its `old_value`
    is its first such run, and `runs` counts them all.
- Once the server finds no old value left in a copy or upstream of it, none can land there later.
  That it follows the runs for long enough is only tested.

Proved of changes:
- The lineage check passes exactly when no transfer writes to the source, each reads from the source
  or an approved copy, and every approved copy has a chain of transfers from the source.
- Every handover, and every change to a field's copies or transfers, is followed by that check on the
  same field, against the source that it then has. That a change which fails it is undone is only
  tested.
- The permission checks let a steward act only for their own agency, and apply or delete only their
  own proposals. Knowing who the caller is, and that each route makes the right check, is only tested.

Proved of proposals:
- Working out a proposal's result adds, removes and reschedules the transfers that it names, and
  keeps every other as it was. That the previews follow each of those transfers once, and that
  applying saves the same ones, is only tested.
- Working out who must consent gives exactly the receivers of the transfers that it names, and the
  result changes no other agency's transfers. Keeping `waiting_for` up to date is only tested.
- Applying changes transfers only if the proposal was found open, and only on behalf of agencies
  whose consent to it was found. Finding which consents stand is only tested.

Only tested:
- Turning schedules into runs. It's compared with a calendar of the tests' own, at every change of
  the clocks from 2002 to 3002, and with a minute-by-minute model.
- That a copy with an old value still upstream keeps a correction for good, if a whole year brought
  it only recent values. src/horizon.stet gives the reason, and rule 5 rests on it for such a copy.
- Putting the proved parts together, and building the replies. For generated fields, every part of
  the forecast and the findings is compared with a model that follows all the runs for eight years,
  and each finding with the forecast for its `corrected_at`.
- That each valid change is accepted and no other, and the rows that it leaves. Generated sequences
  of changes are compared with a model, and the saved rows are traced back after each. Changes that
  are made at once have to end as some order of them does. Each quota is tried at its limit.
- That each route asks for the right agency or role. Every route is tried as another agency's
  steward.
- That a route refuses what it doesn't take, and then saves nothing and leaves the key unused. Every
  route is sent other routes' names, and bodies of each kind.
- That nothing sent with a token changes anything once its revocation or replacement is answered.
  Every route that writes is tried with its body still on its way, and held up by a lock. A script
  also races a write against the end of its token, 1,000 times.
- That such a token never signs in again. Every token is tried after each of a generated sequence of
  replacements, revocations and changes of `ADMIN_TOKEN`.
- That a repeat with its key changes nothing. Every route that writes is repeated after each later
  write, including the one that undoes it, and as its removed field is made again. The 24 hours are
  tried on a copy and on a transfer.
- That applying saves just what was previewed, whole and once, and that nothing else about a
  proposal changes a forecast or a finding. Generated sequences of proposals, consents, new tokens
  and other changes are compared with a model, and those made at once have to end as some order of
  them does. Impacts are compared with the model that follows all the runs.
- That a proposal isn't applied after a consent is said to have ended. A script holds one up on a
  lock, and then withdraws the consent or ends a token.
- That a lapsed consent doesn't come back. One that's given with `ADMIN_TOKEN` is followed through
  generated starts, stops and failed starts of two servers, with either of two settings.
- That each kind of change outdates a field's proposals, and that a write which changes nothing
  doesn't. Triggers do that, so it covers a write made directly in SQL too.
- That a handover moves no arrival. Forecasts and findings are compared before and after, for
  generated fields and for the largest.
- That a handover takes effect whole, or changes nothing. It's tried with each refusal, under
  simulated faults, and at once with rival changes and proposals.

The database also refuses a stored token for account 1, and any copy or transfer that would write
over a source. But a write made directly in SQL could leave an approved copy untraced. That runs are
followed in order of landing is checked as the program runs.
