// What one copy's history means for the corrections made in `history.opens..until`: how long they
// wait, and which transfers undo them.
import ./calendar { Minute }
import ./history { History, Landing }

// A correction is in the copy for good after this many minutes.
pub data Delay { corrected: Minute, minutes: Int }

// Returns the correction that waits longest. The history has to have all that lands before `ends`.
pub fn worst_delay(history: History, until: Minute, ends: Minute) -> Delay {
  require history.opens < until <= ends
  require history.landings.all(landing => landing.run.lands < ends)

  // After that long, the copy has every correction, and never loses it.
  claim every corrected in history.opens..until {
    every minute in (corrected + result.minutes)..ends { history.held_at(minute) > corrected }
  }

  // A minute less wouldn't do.
  claim history.opens <= result.corrected < until and result.minutes >= 1
  claim result.corrected + result.minutes <= ends
  claim history.held_at(result.corrected + result.minutes - 1) <= result.corrected

  // A value lacks the correction that was made just after it was read, for as long as it's held.
  var worst = Delay { corrected: history.opens, minutes: 1 }
  var held = history.opens, since = history.opens
  for at, landing in history.landings {
    invariant if at == 0 {
      held == history.opens and since == history.opens
    } else {
      held == history.landings[at - 1].as_of and since == history.landings[at - 1].run.lands
    }

    // The worst delay so far is that of a real correction, and covers every minute that has passed.
    invariant history.held_at(worst.corrected + worst.minutes - 1) <= worst.corrected
    invariant every minute in history.opens..since {
      history.held_at(minute) >= until or minute < history.held_at(minute) + worst.minutes
    }

    if landing.run.lands > since { worst.include(held, landing.run.lands, until) }
    held = landing.as_of
    since = landing.run.lands
  }

  worst.include(held, ends, until)
  worst
}

fn Delay.include(edit self, corrected: Minute, arrives: Minute, until: Minute) {
  if corrected < until and arrives - corrected > @minutes {
    self = Delay { corrected, minutes: arrives - corrected }
  }
}

// Returns the landing that first brings a correction.
pub fn first_arrival(history: History, corrected: Minute) -> read Landing? {
  claim (result is none) == history.landings.all(landing => landing.as_of <= corrected)
  claim if result is some(first) {
    history.landings.has(first) and first.as_of > corrected and every other in history.landings {
      if other.as_of > corrected { other.run.lands >= first.run.lands }
    }
  }

  history.landings.first_where(landing => landing.as_of > corrected)
}

// The first time that a transfer lands an older value after a newer one, and how many of its runs
// do.
pub data Overwrite { older: Landing, newer: Landing, runs: Int }

// Returns each transfer that lands a value without a correction once that correction has arrived.
// It counts even if another has undone the correction first, since mending that one wouldn't help.
pub fn overwrites(history: History, until: Minute) -> Map<Size, Overwrite> {
  claim every older in history.landings {
    every newer in history.landings {
      if undoes(older, newer, until) { result.has(older.run.transfer) }
    }
  }

  claim every transfer, found in result { is_real(history, until, transfer, found) }

  // The run that's shown is the transfer's first to undo a correction, and all that do are counted.
  claim every transfer, found in result {
    every landing in history.landings {
      if is_overwrite_by(history, until, transfer, landing) {
        found.older.run.lands <= landing.run.lands
      }
    }
  }

  claim every transfer, found in result {
    found.runs
      == history.landings.count(landing => is_overwrite_by(history, until, transfer, landing))
  }

  // A copy never loses a correction without a warning.
  claim every corrected in history.opens..until {
    every had: Minute {
      every lost: Minute {
        if had < lost and history.held_at(had) > corrected and history.held_at(lost) <= corrected {
          not result.is_empty()
        }
      }
    }
  }

  var found = Map<Size, Overwrite>()
  var newest = history.landings.first() else return found
  for at, landing in history.landings {
    invariant history.landings[..max(at, 1)].has(newest)
    invariant every i in 0..at { history.landings[i].as_of <= newest.as_of }

    invariant every transfer: Size {
      (found.get(transfer)?.runs else 0)
        == history.landings[..at].count(done => is_overwrite_by(history, until, transfer, done))
    }

    invariant every transfer, first in found {
      every other in history.landings {
        if is_overwrite_by(history, until, transfer, other) {
          first.older.run.lands <= other.run.lands
        }
      }
    }

    prove (any newer in history.landings { undoes(landing, newer, until) })
      == (landing.as_of < newest.as_of and landing.as_of < until)

    if landing.as_of >= newest.as_of {
      newest = landing
    } else if landing.as_of < until {
      first = Overwrite { older: landing, newer: newest, runs: 0 }
      found.get_or_insert(landing.run.transfer, first).runs += 1
    }
  }

  found
}

spec fn undoes(older: Landing, newer: Landing, until: Minute) -> Bool {
  newer.run.lands <= older.run.lands and older.as_of < newer.as_of and older.as_of < until
}

spec fn is_overwrite_by(history: History, until: Minute, transfer: Size, landing: Landing) -> Bool {
  landing.run.transfer == transfer
    and any newer in history.landings { undoes(landing, newer, until) }
}

spec fn is_real(history: History, until: Minute, transfer: Size, found: Overwrite) -> Bool {
  history.landings.has(found.older)
    and history.landings.has(found.newer)
    and found.older.run.transfer == transfer
    and undoes(found.older, found.newer, until)
}
