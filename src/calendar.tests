import ./model
import ./samples { minute }

fn starts(due: Str, from: Str, until: Str) -> List<Text> {
  schedule = [WeeklyTime.read(due) else panic("a test's schedule is valid")]
  starts_between(schedule, minute(from), minute(until)).map(start => "{Time { minute: start }}")
}

test "a time is read to the minute, at any offset, and written in Estonian time" {
  expect "{Time { minute: minute("2027-01-07T10:00:59.9Z") }}" == "2027-01-07T12:00:00+02:00"
  expect "{Time { minute: minute("2027-07-07T10:00:00-01:00") }}" == "2027-07-07T14:00:00+03:00"
  expect Time.read(each("2027-01-07T10:00:00", "1999-12-31T23:59:59Z", "3000-01-01T00:00:00Z"))
    is none
}

test "a weekly time reads back" (due: WeeklyTime) { expect WeeklyTime.read("{due}") == due }

test "a weekly time has one spelling" {
  wrong =
    each("", "mon", "mon 2:30", "mon +2:30", "mon 24:00", "mon 02:60", "Mon 02:30", "mon 02:30:00")
  expect WeeklyTime.read(wrong) is none
}

test "a span has its first minute, and not its last" {
  expect starts("mon 00:00", "2027-01-04T00:00:00+02:00", "2027-01-11T00:00:00+02:00")
    == ["2027-01-04T00:00:00+02:00"]
  expect starts("sun 23:59", "2027-01-03T23:59:00+02:00", "2027-01-11T00:00:00+02:00")
    == ["2027-01-03T23:59:00+02:00", "2027-01-10T23:59:00+02:00"]
}

test "a time that the clocks skip is due an hour later" {
  expect starts("sun 03:30", "2027-03-20T00:00:00Z", "2027-04-05T00:00:00Z")
    == ["2027-03-21T03:30:00+02:00", "2027-03-28T04:30:00+03:00", "2027-04-04T03:30:00+03:00"]
}

test "a time that the clocks repeat is due only the first time" {
  expect starts("sun 03:30", "2027-10-30T00:00:00Z", "2027-11-08T00:00:00Z")
    == ["2027-10-31T03:30:00+03:00", "2027-11-07T03:30:00+02:00"]
}

// ## Every year
// src/horizon.stet relies on the clocks changing like this, so these fail if newer data differs.

// A span that begins in 2999 is followed into 3002.
const last_year = 3002

fn expect_as_in_model(schedule: [WeeklyTime], from: Minute, until: Minute) {
  var expected = List<Int>()
  for number in (from / week - 1)..(until / week + 2) {
    expected.extend(schedule.map(due => model.due_in(number, due)).filter(at => from <= at < until))
  }

  expect starts_between(schedule, from, until).map(at => Int(at)).sorted() == expected.sorted()
}

test "the clocks change twice in any year's span, at least 21 weeks apart, just as in the model" {
  schedule = ["mon 00:00", "sun 02:59", "sun 03:00", "sun 03:59", "sun 04:00", "sun 23:59"].map(
    due => WeeklyTime.read(due) else panic("a test's schedule is valid")
  )

  expect yearly_changes_begin == model.change_of_clocks(2002, 3)
  for number in 2002..=last_year {
    (spring, autumn) = (model.change_of_clocks(number, 3), model.change_of_clocks(number, 10))
    next_spring = model.change_of_clocks(number + 1, 3)
    expect min(autumn - spring, next_spring - autumn) >= 21 * week
    expect max(next_spring - spring, model.change_of_clocks(number + 1, 10) - autumn) <= year
    expect_as_in_model(schedule, spring, next_spring)
  }
}

type Weeks = Int where 0 <= it <= 990 * 52
type Minutes = Int where 0 <= it <= 3 * week

test "any weekly time is due when the model says, in any span" (
  due: WeeklyTime,
  weeks: Weeks,
  offset: Minutes,
  length: Minutes,
) {
  from = yearly_changes_begin + weeks * week + offset
  expect_as_in_model([due], from, from + length)
}
