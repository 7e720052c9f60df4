// When one correction would reach each copy of a field.
import error
import json { Json }
import server/db
import server/http { SignedIn }
import server/row_ids { Id }
import ./access { Login, Transfers }
import ./calendar { Time }
import ./copies { FieldCopy }
import ./harms { Overwrite }
import ./history { Run }
import ./inputs { Code }
import ./network { Network }
import ./outlook { Outlook }
import ./query_times { Correction }
import ./strict_verbs { StrictVerbs }

pub fn add_routes(edit router: http.Router<Login>) {
  router.read("GET /fields/:field/forecast", show_forecast)
}

pub data Forecast is Json {
  field: Text,
  source: Text,
  corrected_at: Time,
  copies: List<CopyForecast>,
}

data CopyForecast {
  agency: Text,
  is_approved: Bool,
  first_arrival: RunView?,
  settles_at: Time?,
  delay_minutes: Int?,
  target_minutes: Int,
  meets_target: Bool,
  overwrites: List<OverwriteView>,
}

CopyForecast is Json { writes_null = true }

pub data RunView is Json { transfer: Id<Transfers>, sender: Text, begins_at: Time, lands_at: Time }

// The run that lands the old value for a correction at `corrected_at`, and one that was faster.
pub data OverwriteView is Json {
  corrected_at: Time,
  new_value: RunView,
  old_value: RunView,
  runs: Int,
}

fn show_forecast(
  _: SignedIn<Login>,
  request: http.Request,
  field: Code,
  correction: Correction,
) -> Forecast {
  answer(request, correction, () => db.snapshot(tx => network.load(edit tx, field)))
}

// Answers for the field that `load` returns, which may be a proposal's result.
pub fn answer(
  request: http.Request,
  correction: Correction,
  load: fn() -> Network fails error.Error,
) -> Forecast {
  corrected_at = correction.time()
  found = load()
  request.compute(() => forecast(found, corrected_at))
}

pub fn forecast(found: Network, corrected_at: Time) -> Forecast {
  outlooks = outlook.of_copies(found, corrected_at.minute, corrected_at.minute + 1)
  Forecast {
    field: found.field,
    source: found.source,
    corrected_at,
    copies: List.filled_by(
      outlooks.size,
      at => forecast_copy(found, found.copies[at], outlooks[at]),
    ),
  }
}

fn forecast_copy(found: Network, held: FieldCopy, ahead: Outlook) -> CopyForecast {
  delay = ahead.delay_minutes()
  CopyForecast {
    agency: held.agency,
    is_approved: held.is_approved,
    first_arrival: ahead.first_arrival.map(landing => view_run(found, landing.run)),
    settles_at: delay.map(minutes => Time { minute: ahead.worst.corrected + minutes }),
    delay_minutes: delay,
    target_minutes: held.target_minutes,
    meets_target: ahead.meets_target,
    overwrites: ahead.overwrites.map((_, overwrite) => view_overwrite(found, overwrite)),
  }
}

pub fn view_overwrite(found: Network, overwrite: Overwrite) -> OverwriteView {
  OverwriteView {
    corrected_at: Time { minute: overwrite.older.as_of },
    new_value: view_run(found, overwrite.newer.run),
    old_value: view_run(found, overwrite.older.run),
    runs: overwrite.runs,
  }
}

fn view_run(found: Network, run: Run) -> RunView {
  transfer = found.transfers[run.transfer]
  RunView {
    transfer: transfer.id,
    sender: transfer.sender,
    begins_at: Time { minute: run.begins },
    lands_at: Time { minute: run.lands },
  }
}
