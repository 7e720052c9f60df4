// How long corrections are followed, and which copies might still lose one after that.
//
// An old value can go round a loop for ever. Schedules repeat each week, but when the clocks change
// a run may read it that never does otherwise. So a quiet week, or even a quiet year, isn't enough.
import ./calendar { Minute, week, year }
import ./history { History }
import ./spread { Route }
import ./timetable { longest_duration }

// A correction that isn't in a copy for good after this long is said never to settle.
pub const longest_delay = 52 * week

// The changes of the clocks are at least 21 weeks apart, and a run takes at most 4. So a value that
// lands less than this after it left the source has met one at most, as have the runs that it
// raced.
const short_journey = 16 * week

// Returns when to stop following the corrections that are made before `until`.
pub fn end_for(until: Minute) -> Minute { until + short_journey + year }

// Returns, for each copy, whether a value that was read before `until` might land after its
// history.
pub fn may_relapse(
  histories: [History],
  routes: [Route],
  until: Minute,
  ends: Minute,
) -> List<Bool> {
  // A run that lands after the end carries what its sender held at this minute or later.
  last_read = ends - longest_duration - 1
  exposed = downstream(routes, histories.map(history => not history.is_new_since(last_read, until)))
  List.filled_by(histories.size, at => exposed[at] and not is_always_renewed(histories[at], ends))
}

// Also marks each copy that a marked one fills, directly or not.
fn downstream(routes: [Route], take marked: List<Bool>) -> List<Bool> {
  loop {
    var has_grown = false
    for route in routes {
      if route.sender is some(sender) and marked[sender] and not marked[route.receiver] {
        marked[route.receiver] = true
        has_grown = true
      }
    }

    if not has_grown { return marked }
  }
}

// A year has every short journey that the schedules can make. So if it has no other kind, then no
// later year does, and nothing lands there that's old enough to lack a correction.
fn is_always_renewed(history: History, ends: Minute) -> Bool {
  ends - year >= calendar.yearly_changes_begin
    and history.landed_since(ends - year)
      .all(landing => { landing.run.lands - landing.as_of < short_journey })
}
