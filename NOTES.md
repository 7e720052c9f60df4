# Notes

## Rules that must always hold
1. A transfer carries only what had arrived before it began.
2. Arrival times are exact to the minute, even when the clocks change.
3. Every approved copy traces back to its field's one authoritative source.
4. No transfer writes over the source.
5. A copy is never called fresh enough if a correction could leave it wrong for longer than its
   target.
6. Coordinators are told of every transfer that would land an old value after a newer one in the
   weeks that are followed. A copy where that could happen later is reported as missing its target.
7. A steward changes only their own agency's entries, unless they apply a proposal that the others
   have consented to. They can't approve a copy.
8. Once the revocation or replacement of an account's token is answered, no earlier token of that
   account signs in again or changes anything. That answer waits for each write that has already
   checked the token, and for a proposal that's being applied by its consent. Any other write that's
   under way gets 401.
9. Only the present `ADMIN_TOKEN` signs in to account 1.
10. A write that's repeated with its idempotency key, in the 24 hours that a key lasts, never takes
    effect twice, on any route but the one that hands out a token.
11. A proposal changes none of its field's forecasts or findings until it's applied. Then it takes
    effect whole and once, and they're exactly those that it showed.
12. No proposal changes an agency's transfers unless that agency's consent stands when it's applied.
    A consent lapses once the token that last gave it is revoked or replaced, and never stands again
    unless it's given again.
13. A handover takes effect whole, or changes nothing if it's refused. It moves no arrival, so the
    field's forecasts and findings are as before, but for the source's name.
14. No request succeeds with a name in its query or body that its route doesn't take, except on
    `/healthz`.

## Other rules

### Runs
- A run at a time that the clocks skip begins an hour later, and one at a time that they repeat
  begins only the first time. If that puts two of a transfer's times in one minute, both runs happen
  and are counted.
- A run misses a value that lands, or a correction that's made, in the minute that it begins.
- Of two values that land in one minute, the older stays, and that's reported as an overwrite.
- Two agencies may have several transfers between them, and runs of one transfer may overlap.
- Every run copies the whole value, whether or not it has changed, and no run fails or is late.

### Forecasts and findings
- They use the transfers as they're registered now, even for a time in the past, and take every copy
  to be up to date when the correction is made.
- Copies that aren't approved yet are included, so that a coordinator can look first.
- A correction's seconds are dropped, and its delay counts from the start of its minute.
- A transfer that lands an old value after the correction has arrived is reported even if another
  had already undone the correction.
- Runs are followed until 69 weeks after the last correction that's asked about. A later arrival or
  overwrite isn't listed, or counted in `runs`.
- Copies may feed each other in a loop, and an old value can go round one for ever. A correction is
  reported as never settling in a copy that doesn't hold it for good within 52 weeks, and in one
  that's in doubt after the 69, though it may in fact settle there.
- A copy is in doubt if an old value is still upstream of it, and something that landed in it in the
  last 53 of those weeks had left the source 16 weeks or more before. (If those weeks begin before
  summer time came back in 2002, the first is enough.)

### Changes to the register
- Agencies and accounts are never removed, and a field only once it has no copies.
- A copy stays approved when its target or transfers change.
- Removing a copy removes the transfers that fill it. It's refused while another transfer reads from
  the copy, and so is withdrawing its approval.
- A receiver changes its own transfers without anyone's consent, even if that harms a copy downstream.
- A handover is the only way to change a source. It needs no consent, and leaves the old source with
  no copy. Every proposal keeps the senders that it was written with. Naming the present source gets
  200 even if its quota is full.

### Proposals and consents
- Any other change to a field's source, copies, targets, approvals or transfers makes its open
  proposals outdated for good, whoever makes it. A write that's refused, or that leaves everything as
  it was, doesn't. Nor does one that only puts a schedule's times in another order, or applying a
  proposal that changes nothing.
- Outdated proposals count toward an account's quota.
- An agency's consent is needed even if the proposal only reschedules its transfer to the times that
  it already has.
- Any of an agency's stewards, or a coordinator, may withdraw its consent, whoever gave it.
  Withdrawing one that isn't there gets 204.
- A consent that was given with `ADMIN_TOKEN` stands until a server starts with another setting, and
  stopping a server or restarting it with the same one ends none. So if a change of `ADMIN_TOKEN` is
  called off, the new token's consents stand until then, though a server with the old setting won't
  apply them.

### The order of refusals
- A 403, or the 404 for a consent that isn't needed, comes before `outdated` or `already_applied`.
- The 400 for an unknown name in a query, or for a body that isn't taken, comes after a 401 and after
  the 403 of a coordinator's route. It comes before any 404 or 409 of the route's, even `key_reused`.
