// Judges each copy of a field, for the corrections that might be made in a span of time.
import ./calendar { Minute }
import ./harms { Delay, Overwrite }
import ./history { History, Landing }
import ./horizon { longest_delay }
import ./network { Network }
import ./timetable

// The longest that a correction may take to reach a copy for good.
pub type TargetMinutes = Int where 1 <= it <= longest_delay

pub data Outlook {
  first_arrival: Landing?,  // This is of the span's first correction.
  worst: Delay,
  may_relapse: Bool,  // An old value might still land after the weeks that were followed.
  meets_target: Bool,
  overwrites: Map<Size, Overwrite>,
}

// Returns the worst delay, or none if some correction may never settle in the copy.
pub fn Outlook.delay_minutes(self) -> Int? {
  if @worst.minutes <= longest_delay and not @may_relapse { @worst.minutes } else { none }
}

// Returns an Outlook for each of the network's copies, for corrections made in `from..until`.
pub fn of_copies(network: Network, from: Minute, until: Minute) -> List<Outlook> {
  (services, ends) = (network.services(), horizon.end_for(until))
  histories = timetable.follow(network.copies.size, services, from, until, ends)
  relapses = horizon.may_relapse(histories, services.map(service => service.route), until, ends)
  List.filled_by(histories.size, at => {
    judge(histories[at], until, ends, network.copies[at].target_minutes, relapses[at])
  })
}

fn judge(
  history: History,
  until: Minute,
  ends: Minute,
  target: TargetMinutes,
  may_relapse: Bool,
) -> Outlook {
  require history.opens < until <= ends

  claim result.meets_target
    == (not may_relapse and every corrected in history.opens..until {
      every minute in (corrected + target)..ends { history.held_at(minute) > corrected }
    })

  claim if result.meets_target { result.delay_minutes() is some(delay) and delay <= target }

  worst = harms.worst_delay(history, until, ends)
  prove if worst.minutes > target {
    not every minute in (worst.corrected + target)..ends {
      history.held_at(minute) > worst.corrected
    }
  }

  Outlook {
    first_arrival: harms.first_arrival(history, history.opens),
    worst,
    may_relapse,
    meets_target: worst.minutes <= target and not may_relapse,
    overwrites: harms.overwrites(history, until),
  }
}
