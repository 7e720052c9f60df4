# Reviews

## 2027-01-07, at ec55b4f

I found two small bugs, and that rule 8's known fault is wider than NOTES.md says. I found none in
forecasts, findings or handovers.

### What I tried
- 250 drawn fields with loops, ties and changes of the clocks, against a model of my own. All 1,000
  copies' arrivals, delays and overwrites agreed, and stayed the same after a handover.
- 200 rounds of two handovers at once with an apply, a new copy, a new transfer and a new proposal.
  Also 40 repeats of one key at once, and 100 handovers while their token was being revoked.
- A stranger, another agency's steward, late repeats, a killed server, and two servers on one database.
- Odd times, codes, ids, cursors and titles, and titles of 600 KB.
- Fields at or near the quotas, in several shapes. Each one's findings took under 3 seconds.

### Bugs, worst first
Each begins with the field `address`, whose transfer 1 goes from the source to tax's copy.

**1. A write is saved after its token is revoked, with no lock to hold it up.**
- Input: tax's steward sends `PUT /fields/address/copies/tax` with a new target. Within a millisecond
  a coordinator revokes that steward's token, and after the 204 lists the copies.
- Right answer: the write gets 401, or it's already in that list (rule 8). NOTES.md only excepts a
  write that's "held up by a lock".
- What it did: in 433 of 500 tries on an idle server, the list had the old target, and the write
  then got 200 and was saved. On a field with 1,000 copies, that was 99 of 100. The ticket that's
  planned for rule 8 should cover this case too.

**2. A lapsed consent comes back when `ADMIN_TOKEN` is changed back.**
- Input: a server runs with the token A, and a steward proposes to reschedule transfer 1. Start a
  second server with the token B, as in a rolling restart. Give tax's consent with A on the first, and
  stop that one. A now gets 401, and applying gets 409 `not_agreed`. Restart the second with A, and
  apply again.
- Right answer: 409 `not_agreed`. NOTES.md says that such a consent "doesn't come back if the setting
  is later changed back".
- What it did: 200 and `applied`, with no new consent.

**3. A server that fails to start erases standing consents.**
- Input: a server runs with the token A. Propose to reschedule transfer 1, and give tax's consent
  with A. Start the program again on the same database and port, with another `ADMIN_TOKEN`. It exits
  with 1, since the port is in use.
- Right answer: the consent stands. It lapses once its token no longer signs in (NOTES.md), and A
  still does, on the only server that ever served.
- What it did: the proposal waits for `tax` again, and applying with A gets 409 `not_agreed`.

### Gaps for the owner to decide
- **A field can't go to an agency that holds a copy** (the open question in NOTES.md). To hand the
  ticket's `address` to tax, I had to withdraw health's approval, and remove transfer 2 and tax's copy.
  That left no transfers, which is much of the loss that handovers are meant to prevent.
- **A steward can pile up applied proposals without limit.** They count toward no quota, a title can
  fill the body, and an agency can consent to its own. One steward applied 110 that changed nothing,
  with 72 MB of titles, in 13 seconds. A page of the field's list was then 65 MB. A coordinator can't
  delete them without removing the field.
- **`GET /findings` has 30 seconds for a whole page.** Ten nearly full fields took 23 seconds on an
  idle server, so on a slower one a coordinator could get 504 until they ask for a smaller `limit`.

These are as documented, and the owner has accepted them before:
- **A copy in doubt is said never to settle.** One that's behind an endless loop and four 4-week
  transfers holds the correction for good after 20 weeks, and still had no delay in its forecast.
- **Quotas are shared.** A steward with an unapproved copy used up a field's runs with four transfers,
  and tax's next transfer got 409 `over_quota`.
- **There's no rate limit.** Sixty requests at once for a nearly full field's findings took 2 GB. A
  small forecast and the revocation of that caller's token were each still answered in about 20 ms.
