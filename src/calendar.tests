fn minute(text: Str) -> Minute {
  (Time.read(text) else panic("a test's time is valid")).minute
}

fn starts(due: Str, from: Str, until: Str) -> List<Text> {
  schedule = [WeeklyTime.read(due) else panic("a test's schedule is valid")]
  starts_between(schedule, minute(from), minute(until)).map(start => "{Time { minute: start }}")
}

test "a time is read to the minute, at any offset, and written in Estonian time" {
  expect "{Time { minute: minute("2027-01-07T10:00:59.9Z") }}" == "2027-01-07T12:00:00+02:00"
  expect "{Time { minute: minute("2027-07-07T10:00:00-01:00") }}" == "2027-07-07T14:00:00+03:00"
  expect Time.read(each("2027-01-07T10:00:00", "1999-12-31T23:59:59Z", "3000-01-01T00:00:00Z"))
    is none
}

test "a weekly time reads back" (due: WeeklyTime) { expect WeeklyTime.read("{due}") == due }

test "a weekly time has one spelling" {
  wrong =
    each("", "mon", "mon 2:30", "mon +2:30", "mon 24:00", "mon 02:60", "Mon 02:30", "mon 02:30:00")
  expect WeeklyTime.read(wrong) is none
}

test "a span has its first minute, and not its last" {
  expect starts("mon 00:00", "2027-01-04T00:00:00+02:00", "2027-01-11T00:00:00+02:00")
    == ["2027-01-04T00:00:00+02:00"]
  expect starts("sun 23:59", "2027-01-03T23:59:00+02:00", "2027-01-11T00:00:00+02:00")
    == ["2027-01-03T23:59:00+02:00", "2027-01-10T23:59:00+02:00"]
}

test "a time that the clocks skip is due an hour later" {
  expect starts("sun 03:30", "2027-03-20T00:00:00Z", "2027-04-05T00:00:00Z")
    == ["2027-03-21T03:30:00+02:00", "2027-03-28T04:30:00+03:00", "2027-04-04T03:30:00+03:00"]
}

test "a time that the clocks repeat is due only the first time" {
  expect starts("sun 03:30", "2027-10-30T00:00:00Z", "2027-11-08T00:00:00Z")
    == ["2027-10-31T03:30:00+03:00", "2027-11-07T03:30:00+02:00"]
}
