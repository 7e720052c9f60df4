# Notes

## Open questions about the spec
- **Which clock do schedules follow?** We chose Estonian time, with summer time. A run at a time
  that the clocks skip begins an hour later, and one at a time that they repeat begins only the
  first time.
- **Does a run carry a value that arrives in the very minute that it begins?** We chose no, since
  that isn't "before it began". The same goes for a correction that's made in that minute.
- **Which of two values that land in one minute stays?** Nobody can know, so we assume the older,
  and report it as an overwrite.
- **Who approves a copy, and what does that allow?** We chose coordinators. Only an approved copy
  may be copied from. Approval stays when the copy's target or transfers change.
- **May copies feed each other in a loop?** We chose yes, since the spec only protects the source,
  and coordinators should see the harm. An old value can go round a loop for ever, so a correction
  that a copy doesn't hold for good within 52 weeks is reported as never settling.
- **How far ahead can we know?** Runs are followed until 69 weeks after the last correction that's
  asked about. A change of the clocks can let an old value out of a loop in any later year, so we
  chose to err toward a warning. A copy is also reported as never settling if an old value is still
  upstream of it at the end, and something that landed in it in the last 53 weeks had left the
  source 16 weeks or more before. (If those weeks begin before summer time came back in 2002, the
  first is enough.) It may in fact settle.
- **Rule 6 can't be kept past those weeks.** A later arrival or overwrite isn't listed, or counted
  in `runs`. That only happens to a copy that's reported as never settling, and so as missing its
  target.
- **Should agencies share a field's quotas?** They do, and a copy counts before it's approved. So
  with three transfers one steward can use all 25,000 weekly runs, and no other agency can register
  a transfer until a coordinator removes one. Nor can three agencies each copy a field every minute.
  The alternative is a share for each agency.
- **Should one account's use of the server be limited?** It isn't. A steward who keeps asking for a
  full field's findings, dozens at once, can use 2 GB, and make a coordinator's page of ten such
  fields time out. The alternative is a rate limit, which would also hold up an honest bulk reader.
- **What should revoking the admin's token do?** `DELETE /accounts/1/token` answers 204, but the
  token in `ADMIN_TOKEN` only ends when that setting changes. And a coordinator can give account 1 a
  second token, which outlasts that change and only ends by that route. So after a leak, do both,
  and replace the other accounts' tokens. The alternative is to refuse both token routes for it.
- **Should a late retry change a copy's target?** It does, since that `PUT` ignores an
  `idempotency-key`. So it can undo a newer target, or bring a removed copy back, unapproved. The
  alternative is to repeat the first reply, as a transfer's routes do.

## Rules that must always hold
1. A transfer carries only what had arrived before it began.
2. Arrival times are exact to the minute, even when the clocks change.
3. Every approved copy traces back to its field's one authoritative source.
4. No transfer writes over the source.
5. A copy is never called fresh enough if a correction could leave it wrong for longer than its
   target.
6. Coordinators are told of every transfer that would land an old value after a newer one.
7. A steward changes only their own agency's entries, and can't approve them.
8. No change takes effect after its token is revoked or replaced, even if it was already under way.

## Other rules
- A field's source never changes. A field can be removed once it has no copies.
- Removing a copy removes the transfers that fill it. It's refused while another transfer reads from
  the copy, and so is withdrawing its approval.
- A transfer belongs to its receiver. The sender's steward can't remove it, but a coordinator can.
- If the clocks make two of a transfer's times fall in one minute, both runs happen and are counted.
- Two agencies may have several transfers between them, and runs of one transfer may overlap.
- Every run copies the whole value, whether or not it has changed, and no run fails or is late.
- A correction's seconds are dropped, and its delay counts from the start of its minute.
- Forecasts and findings use the transfers as they're registered now, even for a time in the past,
  and take every copy to be up to date when the correction is made.
- Copies that aren't approved yet are forecast too, so that a coordinator can look first.
- A transfer that lands an old value after the correction has arrived is reported even if another
  had already undone the correction.
- Agencies and accounts are never removed.
