// Carries values along one field's transfers, run by run.
import ./calendar { Minute }
import ./history { History, Landing, Run }

// A transfer's ends, by the copies' positions. If it has no sender, it reads the source.
pub data Route { sender: Size?, receiver: Size }

pub type Spread {
  pub readonly opens: Minute,
  pub readonly routes: List<Route>,
  pub readonly histories: List<History>,
  now: Minute,
}
  claim every history in @histories {
    every landing in history.landings { landing.run.lands <= @now }
  }

  // Each run delivered what its sender held in the minute before it began.
  claim every history in @histories {
    every landing in history.landings {
      landing.run.transfer < @routes.size and match @routes[landing.run.transfer].sender {
        none => landing.as_of == max(landing.run.begins, @opens)
        some(sender) => sender < @histories.size
          and landing.as_of == @histories[sender].held_at(landing.run.begins - 1)
      }
    }
  }

  // No copy gets a correction from a run that began before the correction was made.
  claim every history in @histories {
    history.opens == @opens
      and every landing in history.landings { landing.as_of <= max(landing.run.begins, @opens) }
  }

pub fn Spread.new(opens: Minute, copies: Size, take routes: List<Route>) -> Spread {
  Spread { opens, routes, histories: List.filled(copies, History.new(opens)), now: opens }
}

// Lands these runs, which all have to land later than any that were given before.
pub fn Spread.land_all(edit self, take runs: List<Run>) {
  runs.sort_by_int(run => run.lands)
  for together in runs.chunks_by(run => run.lands) {
    if together is [only] {
      @land(only)
    } else {
      for run in together.sorted_by(run => -@carried_by(run)) { @land(run) }
    }
  }
}

pub fn Spread.into_histories(take self) -> List<History> { take @histories }

fn Spread.land(edit self, run: Run) {
  require run.lands >= @now

  landing = Landing { run, as_of: @carried_by(run) }
  @histories[@routes[run.transfer].receiver].add(landing)
  @now = run.lands
}

fn Spread.carried_by(self, run: Run) -> Minute {
  match @routes[run.transfer].sender {
    // No correction is made before the histories open, so an earlier read gets the same value.
    none => max(run.begins, @opens)
    some(sender) => @histories[sender].held_at(run.begins - 1)
  }
}
