// What lands in one copy, and what the copy holds from minute to minute.
//
// A value is known by its `as_of`: the minute in which it was read from the source. It has every
// correction that was made before that minute, and no other. So one history answers for all the
// corrections that might be made while it runs.
import ./calendar { Minute }

// One run of a transfer, which is given by its position among the field's transfers.
pub data Run { transfer: Size, begins: Minute, lands: Minute } where begins < lands

pub data Landing { run: Run, as_of: Minute }

// The copy is up to date when its history opens.
pub type History { pub readonly opens: Minute, pub readonly landings: List<Landing> = [] }
  claim every landing in @landings { @opens < landing.run.lands and @opens <= landing.as_of }
  claim every j in 0..@landings.size {
    every i in 0..j { may_follow(@landings[i], @landings[j]) }
  }

// Landings are in order of time. Within a minute the oldest value is last, since it might be.
pub fn may_follow(earlier: Landing, later: Landing) -> Bool {
  earlier.run.lands < later.run.lands
    or (earlier.run.lands == later.run.lands and earlier.as_of >= later.as_of)
}

pub fn History.new(opens: Minute) -> History { History { opens } }

pub fn History.add(edit self, landing: Landing) {
  require @opens < landing.run.lands and @opens <= landing.as_of
  require @landings.is_empty() or may_follow(@landings[@landings.size - 1], landing)
  claim @opens == old @opens and @landings == old @landings + [landing]

  // A landing doesn't change the past.
  claim every minute: Int {
    if minute < landing.run.lands { @held_at(minute) == (old self).held_at(minute) }
  }

  @landings.push(landing)
}

// Returns the `as_of` of what the copy holds, once all that lands in this minute has landed.
pub fn History.held_at(self, minute: Int) -> Minute {
  claim if not @landings.any(landing => landing.run.lands <= minute) {
    result == @opens
  } else {
    any last in @landings { last.as_of == result and is_last_by(@landings, last, minute) }
  }

  landed = @landings.partition_point(landing => landing.run.lands <= minute)
  if landed == 0 { @opens } else { @landings[landed - 1].as_of }
}

// Returns what lands in this minute or later.
pub fn History.landed_since(self, minute: Int) -> [Landing] {
  @landings[@landings.partition_point(landing => landing.run.lands < minute)..]
}

// Whether the copy has every correction made before `until`, in this minute and all that follow.
pub fn History.is_new_since(self, minute: Int, until: Minute) -> Bool {
  claim if result {
    every later: Int {
      if later >= minute { @held_at(later) >= until }
    }
  }

  @held_at(minute) >= until and @landed_since(minute).all(landing => landing.as_of >= until)
}

// Whether nothing else landed later by this minute, or at the same time with an older value.
spec fn is_last_by(landings: [Landing], last: Landing, minute: Int) -> Bool {
  last.run.lands <= minute and every other in landings {
    not (last.run.lands < other.run.lands <= minute)
      and not (other.run.lands == last.run.lands and other.as_of < last.as_of)
  }
}
