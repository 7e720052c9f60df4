// Runs a field's transfers by their schedules, week after week.
import ./calendar { Minute, WeeklyTime, week }
import ./history { History, Run }
import ./horizon
import ./spread { Route, Spread }

pub const longest_duration = 4 * week

// How long after a run begins its value is in the receiver's copy.
pub type DurationMinutes = Int where 1 <= it <= longest_duration

pub data Service { route: Route, schedule: List<WeeklyTime>, duration: DurationMinutes }

// Returns each copy's history from `opens`, as far as it matters to the corrections that are made
// before `until`. It has nothing that lands at or after `ends`.
pub fn follow(
  copies: Size,
  services: [Service],
  opens: Minute,
  until: Minute,
  ends: Minute,
) -> List<History> {
  claim result.size == copies and every history in result { history.opens == opens }
  claim spread.is_faithful(result, services.map(service => service.route), opens)

  // It only stops early once it has waited for the slowest transfer.
  claim before horizon.is_over(_, _, waited, _, _) {
    every service in services { service.duration <= waited }
  }

  var flow = Spread.new(opens, copies, services.map(service => service.route))
  longest = services.map(service => service.duration).max() else 0

  var next = opens + 1
  while next < ends and not horizon.is_over(flow.histories, flow.routes, longest, until, next) {
    week_ends = min(next + week, ends)
    flow.land_all(runs_landing(services, next, week_ends))
    next = week_ends
  }

  flow.into_histories()
}

// Returns the runs that land in `from..until`.
fn runs_landing(services: [Service], from: Minute, until: Minute) -> List<Run> {
  var runs = List<Run>()
  for transfer, service in services {
    duration = service.duration
    for begins in calendar.starts_between(service.schedule, from - duration, until - duration) {
      runs.push(Run { transfer, begins, lands: begins + duration })
    }
  }

  runs
}
