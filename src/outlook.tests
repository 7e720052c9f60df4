import ./calendar { day, week }
import ./samples { Line, minute }

// An old value goes between tax and the police for ever. Tax holds it from Saturday until the
// source's run lands on Monday, at 10:00 in most weeks and at 11:00 as summer time begins.
const endless_loop: List<Line> = [
  ("source", "tax", "sat 10:00", 2 * day),
  ("tax", "police", "sun 12:00", 30),
  ("police", "tax", "sat 12:00", 30),
]

// Each copy has the longest target that there is, and roads is the first.
fn field_of(lines: [Line]) -> Network {
  agencies: [Str; 7] = ["roads", "tax", "police", "border", "rescue", "health", "courts"]
  samples.field_of(agencies.map(agency => (agency, longest_delay)), lines)
}

fn roads_outlook(lines: [Line], corrected_at: Str) -> Outlook {
  of_copies(field_of(lines), minute(corrected_at), minute(corrected_at) + 1)[0]
}

test "a copy that gets the old value back each spring never settles" {
  // The next spring is 51 weeks after the first of these, and over 53 after the second.
  corrected_at = each("2027-04-06T12:00:00+03:00", "2029-03-26T10:00:00+03:00")
  ahead = roads_outlook(endless_loop + [("tax", "roads", "mon 10:30", 30)], corrected_at)
  expect ahead.delay_minutes() is none and not ahead.meets_target
  expect ahead.overwrites.has(3)
}

test "a copy settles if it never reads from a loop while the old value is there" {
  lines = endless_loop + [("tax", "roads", "mon 11:01", 30)]
  ahead = roads_outlook(lines, "2027-04-05T11:31:00+03:00")
  expect ahead.delay_minutes() == week and ahead.meets_target and ahead.overwrites.is_empty()
}

// Three values take turns in a loop, and each spring the source replaces one. Roads only reads one
// as summer time ends. That's the newest in 2031, when the summer is 30 weeks long, but not in
// 2032.
test "a copy isn't called settled if the old value first comes back two years later" {
  lines: List<Line> = [
    ("source", "tax", "sat 10:00", 2 * day),
    ("police", "tax", "mon 10:29", 1),
    ("tax", "police", "mon 12:00", 20 * day),
    ("source", "border", "sat 10:00", 2 * day),
    ("police", "border", "mon 09:29", 1),
    ("border", "roads", "mon 12:00", 30),
  ]

  corrected = minute("2030-11-05T12:00:00+02:00")
  roads = timetable.follow(
    7,
    field_of(lines).services(),
    corrected,
    corrected + 1,
    corrected + 200 * week,
  )[0]
  expect harms.overwrites(roads, corrected + 1).get(5)?.older.run.lands
    == minute("2032-11-01T12:30:00+02:00")

  ahead = roads_outlook(lines, "2030-11-05T12:00:00+02:00")
  expect ahead.delay_minutes() is none and not ahead.meets_target
}

test "a slow copy settles, whatever goes round a loop that doesn't fill it" {
  lines = endless_loop + [
    ("source", "border", "mon 12:00", 4 * week),
    ("border", "rescue", "mon 12:00", 4 * week),
    ("rescue", "health", "mon 12:00", 4 * week),
    ("health", "courts", "mon 12:00", 4 * week),
    ("courts", "roads", "mon 12:00", 4 * week),
  ]

  expect roads_outlook(lines, "2027-04-05T11:00:00+03:00").delay_minutes() == 24 * week + 60
}

test "years without summer time aren't taken to show what it will do" {
  lines = endless_loop + [("tax", "roads", "mon 10:30", 30)]
  expect roads_outlook(lines, "2000-02-01T12:00:00+02:00").delay_minutes() is none
}
