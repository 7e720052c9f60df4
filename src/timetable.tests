// Compares the histories, and what src/harms.stet makes of them, with a plain model. That follows
// one correction through every minute, and has its own idea of Estonia's clocks.
import time
import ./calendar { Weekday, day }
import ./harms

// ## The model

// 2027-03-28 and 2027-10-31, at 01:00 UTC.
const summer_begins = 20_905 * 1440 + 60
const summer_ends = 21_122 * 1440 + 60

// Minutes on the clock since a Monday's midnight. 1970 began on a Thursday.
fn clock_at(minute: Int) -> Int {
  offset = if summer_begins <= minute < summer_ends { 180 } else { 120 }
  (minute + offset + 3 * 1440) % 10_080
}

fn is_due(due: WeeklyTime, minute: Int) -> Bool {
  on_clock = Int(due.weekday) * 1440 + due.hour * 60 + due.minute
  if summer_ends <= minute < summer_ends + 60 { return false }
  if summer_begins <= minute < summer_begins + 60 and clock_at(minute) - 60 == on_clock {
    return true
  }

  clock_at(minute) == on_clock
}

data Fate { arrives: Int? = none, settles: Int = 0, undone_by: Set<Int> = Set() }
data Parcel { transfer: Int, lands: Int, is_new: Bool }

fn model(copies: Size, services: [Service], corrected: Int, ends: Int) -> List<Fate> {
  var fates = List.filled(copies, Fate {}), is_new = List.filled(copies, false)
  var on_the_way = List<Parcel>()
  for minute in (corrected - 4 * 10_080)..ends {
    for transfer, service in services {
      if not service.schedule.any(due => is_due(due, minute)) { continue }
      on_the_way.push(Parcel {
        transfer,
        lands: minute + service.duration,
        is_new: if service.route.sender is some(sender) {
          is_new[sender]
        } else {
          corrected < minute
        },
      })
    }

    for lands_new in [true, false] {
      for parcel in on_the_way {
        if parcel.lands != minute or parcel.is_new != lands_new { continue }
        receiver = services[parcel.transfer].route.receiver
        edit fate = fates[receiver]
        is_new[receiver] = parcel.is_new
        if parcel.is_new and fate.arrives is none { fate.arrives = minute }
        if not parcel.is_new and fate.arrives is not none { fate.undone_by.add(parcel.transfer) }
      }
    }

    on_the_way.retain(parcel => parcel.lands > minute)
    for at in 0..copies {
      if not is_new[at] { fates[at].settles = minute + 1 }
    }
  }

  fates
}

// ## Generated networks
// They have few times and durations, so that runs often meet in one minute, or as the clocks
// change.

type Pick = Int where 0 <= it <= 2
type Choice = Int where 0 <= it <= 7
data Drawn { sender: Pick?, receiver: Pick, first: Choice, second: Choice, duration: Choice }

const times: [(Weekday, time.Hour, time.MinuteOrSecond); 8] = [
  (:sun, 2, 30),
  (:sun, 3, 0),
  (:sun, 3, 30),
  (:sun, 3, 31),
  (:sun, 4, 0),
  (:sun, 4, 30),
  (:mon, 0, 0),
  (:thu, 12, 0),
]

const durations: [DurationMinutes; 8] = [1, 29, 30, 60, 90, 5000, 10_080, 30_240]

// An ordinary Sunday, the two changes of the clocks, and the weeks before those.
const openings: [Minute; 8] = [
  summer_begins + 10 * week - 90,
  summer_begins + 10 * week - 31,
  summer_begins - 1,
  summer_begins,
  summer_begins - week,
  summer_ends - 31,
  summer_ends,
  summer_ends - 2 * week + 30,
]

fn service_of(drawn: Drawn) -> Service {
  Service {
    route: Route { sender: drawn.sender, receiver: drawn.receiver },
    schedule: Set.of([drawn.first, drawn.second]).map(choice => {
      (weekday, hour, minute) = times[choice]
      WeeklyTime { weekday, hour, minute }
    }),
    duration: durations[drawn.duration],
  }
}

// The first always reads the source, or most networks would have nothing to show.
fn services_of(drawn: [Drawn]) -> List<Service> {
  var services = drawn.map(service_of)
  services[0].route.sender = none
  services
}

test "one correction goes just as it does in the model" (drawn: [Drawn; 5], opening: Choice) {
  set_time_limit(120s)
  (services, corrected) = (services_of(drawn), openings[opening])
  ends = corrected + 12 * week
  fates = model(3, services, corrected, ends)

  for at, history in follow(3, services, corrected, corrected + 1, ends) {
    expect harms.first_arrival(history, corrected)?.run.lands == fates[at].arrives
    expect corrected + harms.worst_delay(history, corrected + 1, ends).minutes == fates[at].settles
    expect Set.of(harms.overwrites(history, corrected + 1).map((transfer, _) => Int(transfer)))
      == fates[at].undone_by
  }
}

test "a week's findings are the worst of its corrections" (drawn: [Drawn; 4], opening: Choice) {
  set_time_limit(120s)
  (services, opens) = (services_of(drawn), openings[opening])
  (until, ends) = (opens + week, opens + 6 * week)

  // Any other correction leaves the source with one of these, and has waited less.
  var worst = [0; 3], undone_by = List.filled(3, Set<Int>())
  for corrected in opens..until {
    just_misses_a_run = services.any(service => {
      service.route.sender is none and service.schedule.any(due => is_due(due, corrected))
    })

    if corrected != opens and not just_misses_a_run { continue }

    for at, fate in model(3, services, corrected, ends) {
      worst[at] = max(worst[at], fate.settles - corrected)
      undone_by[at].add_all(fate.undone_by)
    }
  }

  for at, history in follow(3, services, opens, until, ends) {
    expect harms.worst_delay(history, until, ends).minutes == worst[at]
    expect Set.of(harms.overwrites(history, until).map((transfer, _) => Int(transfer)))
      == undone_by[at]
  }
}

// On most Sundays the slow transfer lands at 03:20, and the fast one mends that before the relay
// begins. As summer time begins it lands at 04:20, so the relay takes the old value.
test "an old value that's still on its way is followed, after weeks in which none has landed" {
  (fast, slow, relay) = (
    Service {
      route: Route { sender: none, receiver: 0 },
      schedule: [WeeklyTime { weekday: :sun, hour: 4, minute: 0 }],
      duration: 10,
    },
    Service {
      route: Route { sender: none, receiver: 0 },
      schedule: [WeeklyTime { weekday: :sat, hour: 3, minute: 20 }],
      duration: 22 * day,
    },
    Service {
      route: Route { sender: 0, receiver: 1 },
      schedule: [WeeklyTime { weekday: :sun, hour: 4, minute: 30 }],
      duration: 4 * week,
    },
  )

  corrected = summer_begins - 3 * week - 600
  relayed = follow(2, [fast, slow, relay], corrected, corrected + 1, corrected + 20 * week)[1]
  expect harms.overwrites(relayed, corrected + 1).get(2)?.older.run.lands
    == summer_begins + 4 * week + 30
}
