// A plain model of a whole field, which follows every run for years and never stops early. It knows
// agencies by name, has its own idea of Estonia's clocks, and judges the JSON that a caller gets.
import format
import json { Json }
import time { Date }
import server/row_ids { Id }
import ./access { Transfers }
import ./calendar { WeeklyTime }
import ./network { Network }

const week = 7 * 1440

// Long enough for the clocks to change after each of the gaps that they can leave.
const followed = 8 * 52 * week

// ## The clocks

// The clocks change at 01:00 UTC, on the last Sunday of March and of October.
pub fn change_of_clocks(year: Int, month: Int) -> Int {
  last_day = (Date.of(year, month, 31) else panic("both have 31 days")).day_number()
  (last_day - (last_day + 4) % 7) * 1440 + 60  // 1970 began on a Thursday.
}

fn is_summer(minute: Int) -> Bool {
  year = time.date(Moment.from_seconds(minute * 60)).year
  change_of_clocks(year, 3) <= minute < change_of_clocks(year, 10)
}

// Returns when something is due, in the week with this number.
pub fn due_in(number: Int, due: WeeklyTime) -> Int {
  on_clock = number * week + (Int(due.weekday) - 3) * 1440 + due.hour * 60 + due.minute
  if is_summer(on_clock - 180) { on_clock - 180 } else { on_clock - 120 }
}

// ## Following the runs

// A run, and the minute in which its value left the source.
data Trip { transfer: Id<Transfers>, sender: Text, begins: Int, lands: Int, read_at: Int = 0 }

// Returns the trips into each copy, in the order that they land.
fn trips_into(field: Network, from: Int) -> Map<Text, List<Trip>> {
  var trips = List<(Text, Trip)>()
  for transfer in field.transfers {
    for number in (from / week - 5)..((from + followed) / week + 2) {
      for due in transfer.schedule {
        begins = due_in(number, due)
        lands = begins + transfer.duration_minutes
        trip = Trip { transfer: transfer.id, sender: transfer.sender, begins, lands }
        trips.push((transfer.receiver, trip))
      }
    }
  }

  // In each minute, runs begin before any land.
  var events = List<(Int, Bool, Int)>()
  for at, (_, trip) in trips {
    events.extend([(trip.begins, false, at), (trip.lands, true, at)])
  }

  var landed = Map<Text, List<Trip>>()
  for held in field.copies { landed[held.agency] = [] }
  for (minute, is_landing, at) in events.sorted() {
    if minute >= from + followed { break }
    edit trip = trips[at].1
    if not is_landing {
      trip.read_at = if trip.sender == field.source {
        minute
      } else {
        landed[trip.sender].last()?.read_at else 0
      }

      continue
    }

    // Of those that land together, the oldest goes last.
    edit earlier = landed[trips[at].0]
    var place = earlier.size
    while place > 0
        and earlier[place - 1].lands == minute
        and earlier[place - 1].read_at < trip.read_at {
      place -= 1
    }

    earlier.insert(place, trip)
  }

  landed
}

// What becomes of one correction in one copy. It has no delay if it isn't there for good in 52
// weeks.
data Fate { bringing: List<Trip>, undoing: List<Trip>, delay: Int? }

fn fate_of(trips: [Trip], corrected: Int) -> Fate {
  var fate = Fate { bringing: [], undoing: [], delay: none }
  for trip in trips {
    if trip.read_at > corrected {
      fate.bringing.push(trip)
      if fate.delay is none and trip.lands - corrected <= 52 * week {
        fate.delay = trip.lands - corrected
      }
    } else {
      fate.delay = none
      if not fate.bringing.is_empty() { fate.undoing.push(trip) }
    }
  }

  fate
}

// The one case in NOTES.md where a copy that may really settle is reported as never settling.
fn is_in_doubt(
  field: Network,
  trips: Map<Text, List<Trip>>,
  agency: Str,
  until: Int,
  ends: Int,
) -> Bool {
  var upstream: Set<Text> = Set.of(["{agency}"])
  for _ in field.copies {
    for transfer in field.transfers {
      if upstream.has(transfer.receiver) { upstream.add(transfer.sender) }
    }
  }

  is_old_value_about = trips.any((holder, landed) => {
    last_weeks = ends - 4 * week
    upstream.has(holder)
      and ((landed.last_where(trip => trip.lands < last_weeks)?.read_at else 0) < until
        or landed.any(trip => last_weeks <= trip.lands < ends and trip.read_at < until))
  })

  is_old_value_about and trips[agency].any(trip => {
    ends - 53 * week <= trip.lands < ends and trip.lands - trip.read_at >= 16 * week
  })
}

// ## Judging a forecast

data ShownRun { transfer: Id<Transfers>, sender: Text, begins_at: Moment, lands_at: Moment }
data ShownOverwrite { corrected_at: Moment, new_value: ShownRun, old_value: ShownRun, runs: Int }

data ShownCopy {
  agency: Text,
  is_approved: Bool,
  first_arrival: ShownRun?,
  settles_at: Moment?,
  delay_minutes: Int?,
  target_minutes: Int,
  meets_target: Bool,
  overwrites: List<ShownOverwrite>,
}

data ShownForecast is Json {
  field: Text,
  source: Text,
  corrected_at: Moment,
  copies: List<ShownCopy>,
}

pub fn moment(minute: Int) -> Moment { Moment.from_seconds(minute * 60) }

fn Trip.shown(self) -> ShownRun {
  ShownRun {
    transfer: @transfer,
    sender: @sender,
    begins_at: moment(@begins),
    lands_at: moment(@lands),
  }
}

pub fn check_forecast(field: Network, corrected: Int, reply: Str) {
  shown = json.decode_strict<ShownForecast>(reply)
  expect (shown.field, shown.source) == (field.field, field.source)
  expect shown.corrected_at == moment(corrected)
  expect shown.copies.map(held => (held.agency, held.is_approved, held.target_minutes))
    == field.copies.map(held => ("{held.agency}", held.is_approved, Int(held.target_minutes)))

  // Runs are only listed if they land before this.
  listed_until = corrected + 1 + 69 * week
  trips = trips_into(field, corrected)
  for held in shown.copies {
    fate = fate_of(trips[held.agency], corrected)
    is_doubted = is_in_doubt(field, trips, held.agency, corrected + 1, listed_until)
    delay = if is_doubted { none } else { fate.delay }
    expect held.delay_minutes == delay
    expect held.settles_at == delay.map(minutes => moment(corrected + minutes))
    expect held.meets_target == (delay is some(minutes) and minutes <= held.target_minutes)

    // Nothing is left off the list of a copy that's said to settle.
    if delay is not none { expect fate.undoing.all(trip => trip.lands < listed_until) }

    if fate.bringing.first() is some(first) and first.lands < listed_until {
      expect fate.bringing.any(
        trip => trip.lands == first.lands and held.first_arrival == trip.shown()
      )
    } else {
      expect held.first_arrival is none
    }

    expect held.overwrites.all(overwrite => overwrite.corrected_at == shown.corrected_at)
    check_overwrites(held.overwrites, trips[held.agency], fate.undoing, listed_until)
  }
}

// `undoing` has each of the copy's trips that undoes a correction, in order.
fn check_overwrites(shown: [ShownOverwrite], trips: [Trip], undoing: [Trip], listed_until: Int) {
  by_transfer = undoing.filter(trip => trip.lands < listed_until).group_by(trip => trip.transfer)
  expect shown.map(overwrite => overwrite.old_value.transfer).sorted()
    == by_transfer.keys().sorted()

  for overwrite in shown {
    own = by_transfer[overwrite.old_value.transfer]
    expect overwrite.old_value == own[0].shown()
    expect overwrite.runs == own.size

    fate = fate_of(trips, overwrite.corrected_at.seconds() / 60)
    expect fate.undoing.has(own[0])
    expect fate.bringing.any(
      trip => trip.lands <= own[0].lands and trip.shown() == overwrite.new_value
    )
  }
}

// ## Judging the findings

data ShownMiss {
  agency: Text,
  is_approved: Bool,
  target_minutes: Int,
  worst_delay_minutes: Int?,
  corrected_at: Moment,
}

data ShownVictim { agency: Text, is_approved: Bool, overwrite: format.Flat<ShownOverwrite> }

data ShownFindings is Json {
  field: Text,
  source: Text,
  from: Moment,
  until: Moment,
  missed_targets: List<ShownMiss>,
  overwrites: List<ShownVictim>,
}

// Returns a copy's worst delay for any correction in the span, and the trips that undo one.
fn worst_in_span(
  field: Network,
  trips: Map<Text, List<Trip>>,
  agency: Str,
  from: Int,
  until: Int,
) -> (Int?, Set<Trip>) {
  // Any other correction leaves the source with one of these, and has waited less.
  var corrections = Set.of([from])
  for _, landed in trips {
    for trip in landed {
      if trip.sender == field.source and from <= trip.begins < until {
        corrections.add(trip.begins)
      }
    }
  }

  var worst: Int? = 0, undoing = Set<Trip>()
  for corrected in corrections {
    fate = fate_of(trips[agency], corrected)
    worst = if worst is some(so_far) { fate.delay.map(delay => max(delay, so_far)) } else { none }
    undoing.extend(fate.undoing)
  }

  if is_in_doubt(field, trips, agency, until, until + 69 * week) { worst = none }
  (worst, undoing)
}

pub fn check_findings(field: Network, from: Int, weeks: Int, reply: Str) {
  shown = json.decode_strict<ShownFindings>(reply)
  until = from + weeks * week
  expect (shown.field, shown.source) == (field.field, field.source)
  expect (shown.from, shown.until) == (moment(from), moment(until))

  listed_until = until + 69 * week
  trips = trips_into(field, from)

  var misses = List<(Text, Bool, Int, Int?)>(), victims = List<(Text, Bool)>()
  for held in field.copies {
    landed = trips[held.agency]
    (worst, undoing) = worst_in_span(field, trips, held.agency, from, until)
    if worst is not none { expect undoing.all(trip => trip.lands < listed_until) }
    if not (worst is some(delay) and delay <= held.target_minutes) {
      misses.push((held.agency, held.is_approved, held.target_minutes, worst))
    }

    own = shown.overwrites.filter(victim => victim.agency == held.agency)
    for _ in own { victims.push((held.agency, held.is_approved)) }
    in_order = landed.filter(trip => undoing.has(trip))
    check_overwrites(own.map(victim => victim.overwrite.value), landed, in_order, listed_until)
  }

  expect shown.overwrites.map(victim => (victim.agency, victim.is_approved)) == victims
  expect misses == shown.missed_targets.map(miss => {
    (miss.agency, miss.is_approved, miss.target_minutes, miss.worst_delay_minutes)
  })
}

// Each finding names a correction in the span, whose forecast shows it happening.
pub fn check_findings_are_shown(reply: Str, forecast_at: fn(Int) -> Text) {
  shown = json.decode_strict<ShownFindings>(reply)
  for miss in shown.missed_targets {
    expect shown.from <= miss.corrected_at < shown.until
    held = copy_in(forecast_at(miss.corrected_at.seconds() / 60), miss.agency)
    expect held.delay_minutes == miss.worst_delay_minutes and not held.meets_target
  }

  for victim in shown.overwrites {
    found = victim.overwrite.value
    expect shown.from <= found.corrected_at < shown.until
    corrected = found.corrected_at.seconds() / 60
    held = copy_in(forecast_at(corrected), victim.agency)
    if found.old_value.lands_at > moment(corrected + 69 * week) {
      expect held.settles_at is none  // That's later than a forecast lists any run.
    } else {
      expect held.overwrites.any(again => {
        again.old_value == found.old_value and again.new_value == found.new_value
      })
    }
  }
}

fn copy_in(forecast: Str, agency: Str) -> ShownCopy {
  json.decode<ShownForecast>(forecast).copies.first_where(held => held.agency == agency)
    else panic("a forecast has every copy")
}

// ## Judging an impact

data ShownSide {
  worst_delay_minutes: Int?,
  meets_target: Bool,
  overwritten_by: List<Id<Transfers>>,
}

data ShownDifference { agency: Text, before: ShownSide, after: ShownSide }
data ShownImpact is Json { field: Text, from: Moment, until: Moment, copies: List<ShownDifference> }

pub fn check_impact(before: Network, after: Network, from: Int, weeks: Int, reply: Str) {
  until = from + weeks * week
  (was, would_be) = (sides_of(before, from, until), sides_of(after, from, until))
  differing = was.keys().sorted().filter(agency => was[agency] != would_be[agency])
  expect json.decode_strict<ShownImpact>(reply) == ShownImpact {
    field: before.field,
    from: moment(from),
    until: moment(until),
    copies: differing.map(agency => {
      ShownDifference { agency, before: was[agency], after: would_be[agency] }
    }),
  }
}

fn sides_of(field: Network, from: Int, until: Int) -> Map<Text, ShownSide> {
  trips = trips_into(field, from)
  var sides = Map<Text, ShownSide>()
  for held in field.copies {
    (worst, undoing) = worst_in_span(field, trips, held.agency, from, until)
    listed = undoing.keys().filter(trip => trip.lands < until + 69 * week)
    sides[held.agency] = ShownSide {
      worst_delay_minutes: worst,
      meets_target: worst is some(delay) and delay <= held.target_minutes,
      overwritten_by: Set.of(listed.map(trip => trip.transfer)).keys().sorted(),
    }
  }

  sides
}
