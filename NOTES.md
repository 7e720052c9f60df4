# Notes

## Open questions about the spec
- **If a change of `ADMIN_TOKEN` is called off, when should the new token's consents lapse?** Stopping
  the new server looks just like the first half of a restart, which has to keep them. So they stand
  until a server starts with another setting, though no server with the old one will apply them.

## Rules that must always hold
1. A transfer carries only what had arrived before it began.
2. Arrival times are exact to the minute, even when the clocks change.
3. Every approved copy traces back to its field's one authoritative source.
4. No transfer writes over the source.
5. A copy is never called fresh enough if a correction could leave it wrong for longer than its
   target.
6. Coordinators are told of every transfer that would land an old value after a newer one in the
   weeks that are followed. A copy where that could happen later is reported as missing its target.
7. A steward changes only their own agency's entries, unless they apply a proposal that the others
   have consented to. They can't approve a copy.
8. Once a token's revocation or replacement is answered, nothing sent with that token changes
   anything. A write that's under way is saved before that answer, or else gets 401.
9. Once an account's token is said to be revoked or replaced, no earlier token of that account signs
   in again.
10. Only the present `ADMIN_TOKEN` signs in to account 1.
11. A write that's repeated with its idempotency key, in the 24 hours that a key lasts, never takes
    effect twice, on any route but the one that hands out a token.
12. A proposal changes none of its field's forecasts or findings until it's applied. Then it takes
    effect whole and once, and they're exactly those that it showed.
13. No proposal changes an agency's transfers unless that agency's consent stands when it's applied.
14. A handover moves no arrival. The field's forecasts and findings are as before, but for the
    source's name.
15. A handover takes effect whole, and one that's refused changes nothing.
16. No request succeeds with a name in its query or body that its route doesn't take, except on
    `/healthz`.
17. A consent that has lapsed never stands again, unless it's given again.

## Other rules
- Schedules follow Estonian clocks, with summer time. A run at a time that the clocks skip begins an
  hour later, and one at a time that they repeat begins only the first time.
- A run misses a value that lands, or a correction that's made, in the minute that it begins.
- Of two values that land in one minute, the older stays, and that's reported as an overwrite.
- Coordinators approve copies, and only an approved copy may be copied from. Approval stays when the
  copy's target or transfers change.
- Copies may feed each other in a loop, and an old value can go round one for ever. A correction
  that a copy doesn't hold for good within 52 weeks is reported as never settling.
- Runs are followed until 69 weeks after the last correction that's asked about. A later arrival or
  overwrite isn't listed, or counted in `runs`.
- A copy that's in doubt after those weeks is reported as never settling, though it may in fact
  settle. It's in doubt if an old value is still upstream of it, and something that landed in it in
  the last 53 weeks had left the source 16 weeks or more before. (If those weeks begin before summer
  time came back in 2002, the first is enough.)
- A field's source only changes by a coordinator's handover, which needs no consent. The new source
  becomes the sender of the field's transfers that read from the old one, which is left with no copy.
- A field can't be handed over to an agency that holds a copy, even one that nothing fills.
- A handover makes the field's open proposals outdated, even if it changes no transfer. Every proposal
  keeps the senders that it was written with.
- A field counts toward its present source's quota. Naming that source in a handover gets 200 and
  changes nothing, even if its quota is full.
- A field can be removed once it has no copies, by its present source's stewards or a coordinator.
- Removing a copy removes the transfers that fill it. It's refused while another transfer reads from
  the copy, and so is withdrawing its approval.
- A transfer belongs to its receiver. The sender's steward can't remove it, but a coordinator can.
- If the clocks make two of a transfer's times fall in one minute, both runs happen and are counted.
- Two agencies may have several transfers between them, and runs of one transfer may overlap.
- Every run copies the whole value, whether or not it has changed, and no run fails or is late.
- A correction's seconds are dropped, and its delay counts from the start of its minute.
- Forecasts and findings use the transfers as they're registered now, even for a time in the past,
  and take every copy to be up to date when the correction is made.
- Copies that aren't approved yet are forecast too, so that a coordinator can look first.
- A transfer that lands an old value after the correction has arrived is reported even if another
  had already undone the correction.
- Agencies and accounts are never removed.
- A revocation or a replacement waits for the writes that have already checked that token, and for a
  proposal that's being applied by its consent.
- A revocation that's repeated with its key gets its first 204, and doesn't end a token that has been
  handed out since.
- Any other change to a field's copies, targets, approvals or transfers makes its open proposals
  outdated for good. A write that's refused, or that leaves everything as it was, doesn't. Nor does
  one that only puts a schedule's times in another order, or applying a proposal that changes nothing.
- Any steward's change outdates proposals, and a steward's own transfer can harm a copy downstream.
  Coordinators deal with both.
- A proposal needs the consent of each agency that receives a transfer that it names, even if it
  reschedules that transfer to the times that it already has.
- A consent lapses once the token that last gave it is revoked or replaced. One that was given with
  `ADMIN_TOKEN` lapses on every server when any starts with another setting, and may do so even if
  that start fails. It can be given again. Stopping a server, or restarting it with the same setting,
  ends none.
- Any of an agency's stewards, or a coordinator, may withdraw its consent, whoever gave it.
  Withdrawing one that isn't there gets 204.
- A proposal's title can't be empty. Its outdated proposals count toward an account's quota.
- A 403, or the 404 for a consent that isn't needed, comes before `outdated` or `already_applied`.
- The 400 for an unknown name in a query, or for a body that isn't taken, comes after a 401 and after
  the 403 of a coordinator's route. It comes before any 404 or 409 of the route's, even `key_reused`.
