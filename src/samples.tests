// Fields and times for tests, written out or generated.
import server/row_ids { Id }
import ./access { Transfers }
import ./calendar { Minute, Time, WeeklyTime, day, week }
import ./copies { FieldCopy }
import ./model
import ./network { Network }
import ./transfers { Transfer }

pub fn minute(text: Str) -> Minute {
  (Time.read(text) else panic("a test's time is valid")).minute
}

// A transfer's sender, receiver, schedule and duration.
pub type Line = (Str, Str, Str, Int)

// Returns a field whose source is "source". A schedule has commas between its times. The transfers'
// ids are 10, 20 and so on, so that none can pass for a position.
pub fn field_of(targets: [(Str, Int)], lines: [Line]) -> Network {
  Network {
    field: "address",
    source: "source",
    copies: targets.map(((agency, target_minutes)) => FieldCopy {
      agency,
      target_minutes,
      is_approved: lines.any(line => line.0 == agency),
    }),
    transfers: List.filled_by(lines.size, at => {
      (sender, receiver, schedule, duration_minutes) = lines[at]
      Transfer {
        id: Id<Transfers>(10 * (at + 1)),
        sender,
        receiver,
        schedule: schedule.split(',').map(due => WeeklyTime.read(due) else panic("a valid time")),
        duration_minutes,
      }
    }),
  }
}

// ## Generated fields
// They have few times and durations, so that runs often meet in one minute, or as the clocks
// change.

pub type Choice = Int where 0 <= it <= 7
type Pick = Int where 0 <= it <= 3
type Step = Int where 1 <= it <= 4

data DrawnTransfer { receiver: Pick, sender: Step, schedule: Choice, duration: Choice }
pub data DrawnField { targets: [Choice; 4], transfers: [DrawnTransfer; 7] }

const agencies: [Str; 5] = ["border", "police", "roads", "tax", "source"]
const target_choices = [30, 60, day, week, week + 30, week + 90, 5 * week, 52 * week]
const durations = [1, 30, 60, 90, 5000, week, 22 * day, 4 * week]

const schedules: [Str; 8] = [
  "sun 02:30",
  "sun 03:00",
  "sun 03:30,sun 04:30",
  "sun 04:00",
  "sun 04:31",
  "sat 03:20",
  "mon 00:00,sun 03:31",
  "thu 12:00",
]

pub fn DrawnField.field(self) -> Network {
  var lines = @transfers.map(
    drawn => (
      agencies[(drawn.receiver + drawn.sender) % 5],
      agencies[drawn.receiver],
      schedules[drawn.schedule],
      durations[drawn.duration],
    )
  )

  lines[0].0 = "source"  // Or many fields would have nothing to show.
  field_of(List.filled_by(4, at => (agencies[at], target_choices[@targets[at]])), lines)
}

// A minute near a change of the clocks, or weeks before one.
pub data DrawnMinute { year: Choice, is_spring: Bool, offset: Choice }

const offsets = [0, -1, -31, 30, -week, -3 * week - 600, -10 * week - 90, 2 * day]

pub fn DrawnMinute.minute(self) -> Int {
  model.change_of_clocks(2027 + @year, if @is_spring { 3 } else { 10 }) + offsets[@offset]
}
