import json
import ./calendar { week }
import ./model
import ./query_times { Weeks }
import ./samples { Choice, DrawnField, DrawnMinute }

const spans: [Weeks; 8] = [1, 1, 2, 4, 13, 14, 30, 53]

fn compare(field: Network, from: Int, weeks: Weeks) {
  reply = json.encode(examine(field, Period.of(Time { minute: from }, weeks)))
  model.check_findings(field, from, weeks, reply)
  model.check_findings_are_shown(reply, minute => {
    json.encode(forecasts.forecast(field, Time { minute }))
  })
}

test "the findings are the worst that the model finds for any correction" (
  drawn: DrawnField,
  from: DrawnMinute,
  span: Choice,
) {
  set_time_limit(120s)
  compare(drawn.field(), from.minute(), spans[span])
}

// The old value only leaves this loop as the clocks change, which can be 53 weeks away.
test "a finding's forecast shows it, where a correction takes about a year" {
  field = samples.field_of(
    [("border", 30), ("police", 30), ("roads", 30)],
    [
      ("source", "border", "sun 02:30,sun 03:00", 1),
      ("border", "roads", "sun 03:30,sun 04:30", 1),
      ("roads", "police", "sun 02:30", 1),
      ("police", "border", "sun 02:30", 1),
      ("police", "border", "mon 00:00,sun 03:31", 4 * week),
    ],
  )

  compare(field, model.change_of_clocks(each(2027..2034), 3), 53)
}

// One of the transfers to border first undoes the span's first correction after 83 weeks.
test "an overwrite is found even if it's later than its correction's forecast looks" {
  field = samples.field_of(
    [("border", 30), ("police", 30), ("tax", 30)],
    [
      ("source", "tax", "sun 02:30", 1),
      ("border", "tax", "sun 02:30", 4 * week),
      ("border", "tax", "sun 03:30,sun 04:30", 1),
      ("tax", "border", "sun 04:00", 1),
      ("tax", "border", "sun 02:30", 1),
      ("police", "border", "sun 03:30,sun 04:30", 1),
    ],
  )

  compare(field, model.change_of_clocks(2030, 3), 14)
}

// A correction made as the run begins waits a week and half an hour, or an hour more in late
// October.
test "a span has the correction in its last minute, and not the one after" {
  field = samples.field_of([("tax", week + 29)], [("source", "tax", "mon 12:00", 30)])
  run_begins = model.change_of_clocks(2027, 10) - 6 * 1440 + 8 * 60
  for (until, worst) in [(run_begins, week + 30), (run_begins + 1, week + 90)] {
    missed = examine(field, Period.of(Time { minute: until - week }, 1)).missed_targets
    expect missed.map(miss => miss.worst_delay_minutes) == [worst]
  }
}
