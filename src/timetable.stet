// Runs a field's transfers by their schedules, week after week.
import ./calendar { Minute, WeeklyTime, day, week }
import ./history { History, Run }
import ./spread { Route, Spread }

pub const longest_duration = 4 * week

// How long after a run begins its value is in the receiver's copy.
pub type DurationMinutes = Int where 1 <= it <= longest_duration

pub data Service { route: Route, schedule: List<WeeklyTime>, duration: DurationMinutes }

// Returns each copy's history from `opens`, as far as it matters to the corrections that are made
// before `until`. It has nothing that lands at or after `ends`.
pub fn follow(
  copies: Size,
  services: [Service],
  opens: Minute,
  until: Minute,
  ends: Minute,
) -> List<History> {
  claim result.size == copies and every history in result { history.opens == opens }
  claim spread.is_faithful(result, services.map(service => service.route), opens)

  var flow = Spread.new(opens, copies, services.map(service => service.route))

  // Every transfer lands within 8 days, even if the clocks change. So once only values with all
  // the corrections have landed for that long, every sender has them. After one more duration no
  // older value is on its way either, and none can ever land again.
  quiet_time = 8 * day + (services.map(service => service.duration).max() else 0)

  var next = opens + 1, last_old = until
  while next < ends and next - last_old <= quiet_time {
    week_ends = min(next + week, ends)
    flow.land_all(runs_landing(services, next, week_ends))
    if flow.histories.any(history => gets_old_value(history, next, until)) {
      last_old = max(week_ends, until)
    }

    next = week_ends
  }

  flow.into_histories()
}

// Returns the runs that land in `from..until`.
fn runs_landing(services: [Service], from: Minute, until: Minute) -> List<Run> {
  var runs = List<Run>()
  for transfer, service in services {
    duration = service.duration
    for begins in calendar.starts_between(service.schedule, from - duration, until - duration) {
      runs.push(Run { transfer, begins, lands: begins + duration })
    }
  }

  runs
}

// Whether anything that landed in or after the minute `since` was read before `until`.
fn gets_old_value(history: History, since: Minute, until: Minute) -> Bool {
  history.landed_since(since).any(landing => landing.as_of < until)
}
