// How long corrections are followed, and which copies might still lose one after that.
//
// An old value can go round a loop for ever. Schedules repeat each week, but when the clocks change
// a run may read it that never does otherwise. So a quiet week, or even a quiet year, isn't enough.
part proofs/horizon

import ./calendar { Minute, week, year }
import ./history { History }
import ./spread { Route, Spread }
import ./timetable { longest_duration }

// A correction that isn't in a copy for good after this long is said never to settle.
pub const longest_delay = 52 * week

// The clocks change at least 21 weeks apart, and a run takes at most 4. So a value that lands less
// than this after it left the source has met one change at most, as have the runs that it raced.
const short_journey = 16 * week

// Returns when to stop following the corrections that are made before `until`.
pub fn end_for(until: Minute) -> Minute { until + short_journey + year }

// Whether the histories, which have all that lands before `next`, needn't be followed any further.
// No run takes more than `longest` minutes.
pub fn is_over(
  histories: [History],
  routes: [Route],
  longest: Size,
  until: Minute,
  next: Minute,
) -> Bool {
  // Each copy that a transfer fills has every correction, and no old value ever lands again.
  claim if result {
    every route in routes { histories[route.receiver].held_at(next - 1) >= until }
  }

  claim every later: Spread {
    if result and continues(later, histories, routes, longest, next) {
      every history in later.histories { gets_only_new(history, until, next) }
    }
  }

  // A run that's still to land carries what its sender held in this minute or a later one.
  last_read = next - longest - 1
  if last_read < until { return false }

  is_new = histories.map(history => history.is_new_since(last_read, until))
  are_all_new = routes.all(
    route => is_new[route.receiver] and (route.sender.map(sender => is_new[sender]) else true)
  )
  prove every later: Spread {
    if are_all_new and continues(later, histories, routes, longest, next) {
      every at, history in later.histories {
        if is_new[at] { gets_only_new(history, until, next) }
      }
    }
  } by {
    stays_new(later, histories, routes, is_new, longest, until, next)
  }

  are_all_new
}

// Returns, for each copy, whether a value read before `until` might land in it at or after `ends`.
pub fn may_relapse(
  histories: [History],
  routes: [Route],
  until: Minute,
  ends: Minute,
) -> List<Bool> {
  require until + longest_duration < ends
  claim result.size == histories.size

  // No old value ever lands in a copy that passes, unless it only passes for being renewed.
  claim every later: Spread {
    if continues(later, histories, routes, longest_duration, ends) {
      every at, history in histories {
        result[at]
          or is_always_renewed(history, ends)
          or gets_only_new(later.histories[at], until, ends)
      }
    }
  }

  exposed = exposed_to_old(histories, routes, until, ends)
  List.filled_by(histories.size, at => exposed[at] and not is_always_renewed(histories[at], ends))
}

// Returns, for each copy, whether an old value is still in it or upstream of it at the end.
fn exposed_to_old(
  histories: [History],
  routes: [Route],
  until: Minute,
  ends: Minute,
) -> List<Bool> {
  require until + longest_duration < ends
  claim result.size == histories.size

  // No old value ever lands in any other copy.
  claim every later: Spread {
    if continues(later, histories, routes, longest_duration, ends) {
      every at, history in later.histories { result[at] or gets_only_new(history, until, ends) }
    }
  }

  last_read = ends - longest_duration - 1
  exposed = downstream(routes, histories.map(history => not history.is_new_since(last_read, until)))
  spec is_safe = exposed.map(is_exposed => not is_exposed)
  prove every later: Spread {
    if continues(later, histories, routes, longest_duration, ends) {
      every at, history in later.histories {
        if is_safe[at] { gets_only_new(history, until, ends) }
      }
    }
  } by {
    stays_new(later, histories, routes, is_safe, longest_duration, until, ends)
  }

  exposed
}

// Also marks each copy that a marked one fills, directly or not.
fn downstream(routes: [Route], take marked: List<Bool>) -> List<Bool> {
  claim result.size == (old marked).size
  claim every at, was_marked in old marked { result[at] or not was_marked }
  claim every route in routes { passes_mark_on(route, result) }

  loop {
    var has_grown = false
    for route in routes {
      if route.sender is some(sender) and marked[sender] and not marked[route.receiver] {
        marked[route.receiver] = true
        has_grown = true
      }
    }

    if not has_grown { return marked }
  }
}

// A year has every short journey that the schedules can make. So if it has no other kind, then no
// later year does, and nothing lands there that's old enough to lack a correction.
fn is_always_renewed(history: History, ends: Minute) -> Bool {
  ends - year >= calendar.yearly_changes_begin
    and history.landed_since(ends - year)
      .all(landing => landing.run.lands - landing.as_of < short_journey)
}

spec fn passes_mark_on(route: Route, marked: [Bool]) -> Bool {
  if route.sender is some(sender) and marked.get(sender) == true {
    marked.get(route.receiver) == true
  } else {
    true
  }
}

// Whether `later` agrees with these histories before `next`. It may go on with any runs of the same
// transfers, at any times, if none takes more than `longest`.
spec fn continues(
  later: Spread,
  histories: [History],
  routes: [Route],
  longest: Int,
  next: Int,
) -> Bool {
  later.routes == routes
    and later.histories.size == histories.size
    and every at, history in later.histories {
      (every minute: Int {
        minute >= next or history.held_at(minute) == histories[at].held_at(minute)
      }) and every landing in history.landings { landing.run.lands - landing.run.begins <= longest }
    }
}

spec fn gets_only_new(history: History, until: Int, since: Int) -> Bool {
  every landing in history.landings { landing.run.lands < since or landing.as_of >= until }
}
