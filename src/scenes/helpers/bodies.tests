// The JSON that describes a transfer, with its names in the order that a reply has them.
import json
import /src/calendar

pub fn daily(time: Str) -> List<Text> { calendar.Weekday.all.map(day => "{day.name} {time}") }

fn with_timing(take body: json.Writer, schedule: [Text], minutes: Int) -> Text {
  body.texts("schedule", schedule).put("duration_minutes", minutes).finish()
}

// For a new transfer, in its own request or in a proposal's `add`.
pub fn transfer_body(
  sender: Str,
  receiver: Str,
  schedule: [Text] = daily("03:00"),
  minutes: Int = 10,
) -> Text {
  with_timing(json.object().put("sender", sender).put("receiver", receiver), schedule, minutes)
}

// For a request that reschedules a transfer.
pub fn timing_body(schedule: [Text], minutes: Int) -> Text {
  with_timing(json.object(), schedule, minutes)
}

// For a proposal's `reschedule`.
pub fn rescheduling(id: Int, schedule: [Text], minutes: Int) -> Text {
  with_timing(json.object().put("id", id), schedule, minutes)
}
