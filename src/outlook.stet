// Judges each copy of a field, for the corrections that might be made in a span of time.
import ./calendar { Minute, week }
import ./harms { Delay, Overwrite }
import ./history { History, Landing }
import ./network { Network }
import ./timetable

// An old value can go round a loop for ever, so there has to be a limit on waiting for it to go.
const longest_delay = 52 * week

// The longest that a correction may take to reach a copy for good.
pub type TargetMinutes = Int where 1 <= it <= longest_delay

pub data Outlook {
  first_arrival: Landing?,  // This is of the span's first correction.
  worst: Delay,
  meets_target: Bool,
  overwrites: Map<Size, Overwrite>,
}

// Returns the worst delay, or none if some correction never settles in the copy.
pub fn Outlook.delay_minutes(self) -> Int? {
  if @worst.minutes <= longest_delay { @worst.minutes } else { none }
}

// Returns an Outlook for each of the network's copies, for corrections made in `from..until`.
pub fn of_copies(network: Network, from: Minute, until: Minute) -> List<Outlook> {
  // Schedules repeat, so a copy that has kept a correction for the whole of one more week keeps it.
  ends = until + longest_delay + week
  histories = timetable.follow(network.copies.size, network.services(), from, until, ends)
  List.filled_by(histories.size, at => {
    judge(histories[at], until, ends, network.copies[at].target_minutes)
  })
}

fn judge(history: History, until: Minute, ends: Minute, target: TargetMinutes) -> Outlook {
  require history.opens < until <= ends

  claim result.meets_target == every corrected in history.opens..until {
    every minute in (corrected + target)..ends { history.held_at(minute) > corrected }
  }

  claim if result.meets_target { result.delay_minutes() is some(delay) and delay <= target }

  worst = harms.worst_delay(history, until, ends)
  prove if worst.minutes > target {
    not every minute in (worst.corrected + target)..ends {
      history.held_at(minute) > worst.corrected
    }
  }

  Outlook {
    first_arrival: harms.first_arrival(history, history.opens),
    worst,
    meets_target: worst.minutes <= target,
    overwrites: harms.overwrites(history, until),
  }
}
