// Carries values along one field's transfers, run by run.
import ./calendar { Minute }
import ./history { History, Landing, Run }

// A transfer's ends, by the copies' positions. If it has no sender, it reads the source.
pub data Route { sender: Size?, receiver: Size }

pub type Spread {
  pub readonly opens: Minute,
  pub readonly routes: List<Route>,
  pub readonly histories: List<History>,
  now: Minute,
  pub readonly landed: ProofOnly<List<Run>> = proof_only([]),
}
  claim every history in @histories {
    every landing in history.landings { landing.run.lands <= @now }
  }

  claim is_faithful(@histories, @routes, @opens)

  // A copy's history has each of the runs that landed and were bound for it, once, and no other.
  claim every at, history in @histories {
    history.landings.map(landing => landing.run)
      == @landed.filter(run => is_bound_for(@routes, run, at))
  }

  // No copy gets a correction from a run that began before the correction was made.
  claim every history in @histories {
    history.opens == @opens
      and every landing in history.landings { landing.as_of <= max(landing.run.begins, @opens) }
  }

// Whether each run delivered to its receiver what its sender held in the minute before it began.
pub spec fn is_faithful(histories: [History], routes: [Route], opens: Minute) -> Bool {
  every at, history in histories {
    every landing in history.landings {
      is_bound_for(routes, landing.run, at) and match routes[landing.run.transfer].sender {
        none => landing.as_of == max(landing.run.begins, opens)
        some(sender) => sender < histories.size
          and landing.as_of == histories[sender].held_at(landing.run.begins - 1)
      }
    }
  }
}

pub spec fn is_bound_for(routes: [Route], run: Run, receiver: Int) -> Bool {
  run.transfer < routes.size and routes[run.transfer].receiver == receiver
}

pub fn Spread.new(opens: Minute, copies: Size, take routes: List<Route>) -> Spread {
  Spread { opens, routes, histories: List.filled(copies, History.new(opens)), now: opens }
}

// Lands these runs, which all have to land later than any that were given before.
pub fn Spread.land_all(edit self, take runs: List<Run>) {
  // Each lands exactly once, and nothing else does.
  claim (old @landed).is_prefix_of(@landed)
  claim every run: Run {
    @landed.count_of(run) == (old @landed).count_of(run) + (old runs).count_of(run)
  }

  claim @opens == old @opens and @routes == old @routes and @histories.size == old @histories.size

  runs.sort_by_int(run => run.lands)
  minutes = runs.chunks_by(run => run.lands)
  prove minutes.flat_map(together => together) == runs
  for done, together in minutes {
    invariant every run: Run {
      @landed.count_of(run)
        == (old @landed).count_of(run) + minutes[..done].flat_map(chunk => chunk).count_of(run)
    }

    if together is [only] {
      @land(only)
    } else {
      spec earlier = @landed
      newest_first = together.sorted_by(run => -@carried_by(run))
      for at, run in newest_first {
        invariant @landed == earlier + newest_first[..at]

        @land(run)
      }

      prove every run: Run {
        @landed.count_of(run) == earlier.count_of(run) + together.count_of(run)
      }
    }
  }
}

pub fn Spread.into_histories(take self) -> List<History> { take @histories }

fn Spread.land(edit self, run: Run) {
  require run.lands >= @now
  claim @landed == old @landed + [run]
  claim @opens == old @opens and @routes == old @routes and @histories.size == old @histories.size

  landing = Landing { run, as_of: @carried_by(run) }
  @histories[@routes[run.transfer].receiver].add(landing)
  @now = run.lands
  @landed = proof_only(@landed + [run])
}

fn Spread.carried_by(self, run: Run) -> Minute {
  match @routes[run.transfer].sender {
    // No correction is made before the histories open, so an earlier read gets the same value.
    none => max(run.begins, @opens)
    some(sender) => @histories[sender].held_at(run.begins - 1)
  }
}
