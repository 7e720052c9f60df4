# Reviews

## 2027-01-07, at ec55b4f

I found two small bugs, and that rule 8's known fault is wider than NOTES.md says. I found none in
forecasts, findings or handovers.

### What I tried
- 250 drawn fields with loops, ties and changes of the clocks, against a model of my own. All 1,000
  copies' arrivals, delays and overwrites agreed, and stayed the same after a handover.
- 200 rounds of two handovers at once with an apply, a new copy, a new transfer and a new proposal.
  Also 40 repeats of one key at once, and 100 handovers while their token was being revoked.
- A stranger, another agency's steward, late repeats, a killed server, and two servers on one database.
- Odd times, codes, ids, cursors and titles, and titles of 600 KB.
- Fields at or near the quotas, in several shapes. Each one's findings took under 3 seconds.

### Bugs, worst first
Each begins with the field `address`, whose transfer 1 goes from the source to tax's copy.

**1. A write is saved after its token is revoked, with no lock to hold it up.**
- Input: tax's steward sends `PUT /fields/address/copies/tax` with a new target. Within a millisecond
  a coordinator revokes that steward's token, and after the 204 lists the copies.
- Right answer: the write gets 401, or it's already in that list (rule 8). NOTES.md only excepts a
  write that's "held up by a lock".
- What it did: in 433 of 500 tries on an idle server, the list had the old target, and the write
  then got 200 and was saved. On a field with 1,000 copies, that was 99 of 100. The ticket that's
  planned for rule 8 should cover this case too.

**2. A lapsed consent comes back when `ADMIN_TOKEN` is changed back.**
- Input: a server runs with the token A, and a steward proposes to reschedule transfer 1. Start a
  second server with the token B, as in a rolling restart. Give tax's consent with A on the first, and
  stop that one. A now gets 401, and applying gets 409 `not_agreed`. Restart the second with A, and
  apply again.
- Right answer: 409 `not_agreed`. NOTES.md says that such a consent "doesn't come back if the setting
  is later changed back".
- What it did: 200 and `applied`, with no new consent.

**3. A server that fails to start erases standing consents.**
- Input: a server runs with the token A. Propose to reschedule transfer 1, and give tax's consent
  with A. Start the program again on the same database and port, with another `ADMIN_TOKEN`. It exits
  with 1, since the port is in use.
- Right answer: the consent stands. It lapses once its token no longer signs in (NOTES.md), and A
  still does, on the only server that ever served.
- What it did: the proposal waits for `tax` again, and applying with A gets 409 `not_agreed`.

### Gaps for the owner to decide
- **A field can't go to an agency that holds a copy** (the open question in NOTES.md). To hand the
  ticket's `address` to tax, I had to withdraw health's approval, and remove transfer 2 and tax's copy.
  That left no transfers, which is much of the loss that handovers are meant to prevent.
- **A steward can pile up applied proposals without limit.** They count toward no quota, a title can
  fill the body, and an agency can consent to its own. One steward applied 110 that changed nothing,
  with 72 MB of titles, in 13 seconds. A page of the field's list was then 65 MB. A coordinator can't
  delete them without removing the field.
- **`GET /findings` has 30 seconds for a whole page.** Ten nearly full fields took 23 seconds on an
  idle server, so on a slower one a coordinator could get 504 until they ask for a smaller `limit`.

These are as documented, and the owner has accepted them before:
- **A copy in doubt is said never to settle.** One that's behind an endless loop and four 4-week
  transfers holds the correction for good after 20 weeks, and still had no delay in its forecast.
- **Quotas are shared.** A steward with an unapproved copy used up a field's runs with four transfers,
  and tax's next transfer got 409 `over_quota`.
- **There's no rate limit.** Sixty requests at once for a nearly full field's findings took 2 GB. A
  small forecast and the revocation of that caller's token were each still answered in about 20 ms.

## 2027-01-07, a second review, at 9b38475

I looked where the review above didn't, and found one small bug, in the reply to a retry. I saw no
wrong forecast and no lost data. The code hasn't changed since that review, so its bugs are still open.

### What I tried
- 600 drawn proposals on fields without loops, in eight years from 2000 to 2999, many at a change of
  the clocks. Each impact agreed with a model of my own, and applying each gave what it had shown.
- About 1,600 cuts of the database's connections, 184 of them just after a commit was sent, while
  2,100 writes were retried with their keys. None was lost or done twice. With the database out of
  reach a steward got 503, and the server recovered by itself.
- 900 applies, each racing the withdrawal of its consent or the end of that token, with no lock to
  hold it up. None was applied after the consent was said to have ended.
- A dump and a restore, with a consent, a key and a proposed transfer's id outstanding.
- An upgrade from f46c994, which has no proposals, while that version went on serving writes.
- 10,000 fields and 20,000 open proposals, made by 24 callers at once, and every page of `/fields`,
  `/proposals` and `/findings`. No write failed, and no entry was missing or listed twice.
- A chain of 1,000 copies with its transfers in reverse order and long codes, where a write took under
  0.1 s. Also nearly all of a field's runs landing in one copy, where an impact took under a second.
- One key with two bodies on two servers at once, and odd keys, names, bodies and `ADMIN_TOKEN`s.

### The bug
**A retry is told that a removed field is there, once another agency has taken its code.**
- Input: tax's steward sends `POST /fields` with `{"code": "phone", "name": "Phone", "source": "tax"}`
  and key A. A coordinator removes `phone`. Police's steward registers a new `phone`, with the source
  `police`. Tax's steward repeats the first request with key A.
- Right answer: 409 `already_done`. README.md promises that if the reply had a field "that has since
  been removed", and the repeat does get it until the police register theirs.
- What it did: 201 with `"source": "tax"` and `x-already-done`, while `phone` is the police's. A
  repeated handover of the removed field likewise got its first 200. Neither changed the new field.

### Gaps for the owner to decide
- **A body that says no still consents, or approves.** Those two routes take no body, and ignore one.
  Tax's steward sent `PUT …/consents/tax` with `{"consent": false}` and got 204, and the proposal was
  then applied. `PUT …/approval` with `{"is_approved": false}` approved the copy. A route that does
  take a body answers 400 for a name that it doesn't know.
- **An unknown name in a query is ignored.** A forecast with `correctedAt`, or with the findings'
  `from`, is for the present minute, and only its `corrected_at` shows that. `POST …/apply?dry_run=1`
  applied the proposal.
- **Any steward can end all of a field's open proposals.** Police's steward, who had no part in
  `address`, registered a copy and removed it. An agreed proposal then got 409 `outdated`. That's the
  rule in NOTES.md, but it can be done again and again, and no route shows who did it.
- **One steward can keep a correction from another agency, with nobody's approval.** On the ticket's
  `address`, tax's steward added a transfer from health to tax, every day at 03:00. Health's copy then
  never settled, as the findings said. Health's steward could remove neither that transfer (403) nor
  their own copy (409). That too follows NOTES.md, and a coordinator can remove the transfer.
- **A server that can't be used may look well.** `/healthz` said `ok` with the database out of reach.
  With a newline or a space at the end of `ADMIN_TOKEN`, the server started, and that token got 401.
