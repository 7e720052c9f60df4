// Weekly schedules on Estonian clocks, and the real minutes that they stand for.
import time { Date, TimeOfDay }
import tzdata
import zone { LocalTime }

// A real minute, counted from the start of 1970 in UTC. Changes of the clocks don't affect it.
pub type Minute = Int where 0 <= it <= 1_000_000_000

// Lengths of time, in minutes.
pub const hour = 60
pub const day = 24 * hour
pub const week = 7 * day
pub const year = 53 * week  // Any span this long has both changes of the clocks.

// 2002-03-31. Estonia had no summer time in 2000 or 2001, and has had it in each year since.
pub const yearly_changes_begin: Minute = 11_777 * day + hour

const estonia: zone.Zone = tzdata.load("Europe/Tallinn") else panic("tzdata has Tallinn")

// A minute as the API reads and writes it: RFC 3339, with Estonia's offset when it's written.
pub data Time { minute: Minute }

pub Time is Shown {
  fn text(self) -> Text { estonia.format("%FT%T%:z", moment_of(@minute)) }
}

pub Time is FromText {
  misfit = "must be an RFC 3339 time in the years 2000 to 2999"
  fn read(text: Str) -> Time? {
    moment = try time.parse(text)
    if 2000 <= time.date(moment).year <= 2999 { Time { minute: minute_of(moment) } } else { none }
  }
}

pub fn now() -> Time { Time { minute: minute_of(Clock.now()) } }

// Returns the minute that a moment falls in.
fn minute_of(moment: Moment) -> Minute { moment.seconds() / 60 }

fn moment_of(minute: Minute) -> Moment { Moment.from_seconds(minute * 60) }

pub type Weekday = mon | tue | wed | thu | fri | sat | sun

// When a transfer begins in each week, on Estonian clocks. It's written as "mon 02:30".
pub data WeeklyTime { weekday: Weekday, hour: time.Hour, minute: time.MinuteOrSecond }

pub WeeklyTime is Shown {
  fn text(self) -> Text { "{@weekday.name} {@hour.zero_pad(2)}:{@minute.zero_pad(2)}" }
}

pub WeeklyTime is FromText {
  misfit = `must be a weekday and a time, such as "mon 02:30"`
  fn read(text: Str) -> WeeklyTime? {
    (weekday, clock) = text.cut(' ')
    (hours, minutes) = (try clock).cut(':')
    WeeklyTime {
      weekday: try Weekday.from_name(weekday),
      hour: try time.Hour.of(try two_digits(hours)),
      minute: try time.MinuteOrSecond.of(try two_digits(try minutes)),
    }
  }
}

fn two_digits(text: Str) -> Int? {
  if text.size == 2 and text.bytes.all(byte => byte.is_digit()) { text.to_int() } else { none }
}

// Returns the minutes in `from..until` at which the schedule is due, in no particular order.
pub fn starts_between(schedule: [WeeklyTime], from: Minute, until: Minute) -> List<Minute> {
  var starts = List<Minute>()
  last_monday = monday_of(until).day_number()
  for monday in monday_of(from).day_number()..=last_monday by 7 {
    for due in schedule {
      start = due.in_week_of(monday)
      if from <= start < until { starts.push(start) }
    }
  }

  starts
}

fn monday_of(minute: Minute) -> Date { estonia.to_local(moment_of(minute)).date.monday() }

fn WeeklyTime.in_week_of(self, monday: time.DayNumber) -> Minute {
  on_clock = LocalTime {
    date: Date.from_day_number(monday + Int(@weekday)),
    time: TimeOfDay { hour: @hour, minute: @minute, second: 0, ms: 0 },
  }

  minute_of(match estonia.to_moment(on_clock) {
    :unique(moment) => moment
    :ambiguous(first, _) => first
    :skipped(_, an_hour_later) => an_hour_later
  })
}
