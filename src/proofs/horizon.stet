part of horizon

// Copies that have been new for as long as a run takes, and are only filled by each other and the
// source, stay new.
proof fn stays_new(
  later: Spread,
  histories: [History],
  routes: [Route],
  is_safe: [Bool],
  longest: Size,
  until: Minute,
  next: Minute,
) {
  require continues(later, histories, routes, longest, next)
  require is_safe.size == histories.size and until < next - longest
  require every at, history in histories {
    not is_safe[at]
      or every minute in (next - longest - 1)..next { history.held_at(minute) >= until }
  }

  require every route in routes {
    if route.sender is some(sender) and is_safe.get(route.receiver) == true {
      is_safe.get(sender) != false
    }
  }

  claim every at, history in later.histories {
    if is_safe[at] { gets_only_new(history, until, next) }
  }

  new_before(later, is_safe, longest, until, next, 1_000_000_001)
}

// The same, a minute at a time, up to `end`.
proof fn new_before(
  later: Spread,
  is_safe: [Bool],
  longest: Size,
  until: Minute,
  next: Minute,
  end: Int,
) {
  require is_safe.size == later.histories.size and until < next - longest and end <= 1_000_000_001
  require every at, history in later.histories {
    not is_safe[at]
      or every minute in (next - longest - 1)..next { history.held_at(minute) >= until }
  }

  require every history in later.histories {
    every landing in history.landings { landing.run.lands - landing.run.begins <= longest }
  }

  require every route in later.routes {
    if route.sender is some(sender) and is_safe.get(route.receiver) == true {
      is_safe.get(sender) != false
    }
  }

  claim every at, history in later.histories {
    not is_safe[at] or every landing in history.landings {
      not (next <= landing.run.lands < end) or landing.as_of >= until
    }
  }

  claim every at, history in later.histories {
    not is_safe[at]
      or every minute in (next - longest - 1)..end { history.held_at(minute) >= until }
  }

  decreases max(end - next, 0)

  if end > next {
    new_before(later, is_safe, longest, until, next, end - 1)

    prove every at, history in later.histories {
      not is_safe[at] or history.held_at(end - 1) >= until
    } by {
      prove history.held_at(end - 1) == history.held_at(end - 2)
        or any landing in history.landings {
          landing.run.lands == end - 1 and landing.as_of == history.held_at(end - 1)
        }
    }
  }
}
