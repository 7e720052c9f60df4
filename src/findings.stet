// The targets that can be missed and the values that can be overwritten, whichever minute a
// correction is made in.
import error
import format
import json { Json }
import sql { Row }
import server/db { Page }
import server/http { SignedIn }
import server/owned
import ./access { Coordinator, Login }
import ./calendar { Time }
import ./forecasts { OverwriteView }
import ./horizon
import ./inputs { Code }
import ./network { Network }
import ./outlook
import ./query_times { Period, Span }
import ./strict_verbs { StrictVerbs }

pub fn add_routes(edit router: http.Router<Login>) {
  router.read("GET /findings", list_findings)
  router.read("GET /fields/:field/findings", show_findings)
}

pub data Findings is Json {
  field: Text,
  source: Text,
  from: Time,
  until: Time,
  missed_targets: List<MissedTarget>,
  overwrites: List<OverwrittenCopy>,
}

// `corrected_at` is the correction that waits longest. It has no delay if it never settles.
data MissedTarget {
  agency: Text,
  is_approved: Bool,
  target_minutes: Int,
  worst_delay_minutes: Int?,
  corrected_at: Time,
}

MissedTarget is Json { writes_null = true }

data OverwrittenCopy { agency: Text, is_approved: Bool, overwrite: format.Flat<OverwriteView> }

data Listed is Row { code: Code }

// A page is short, since each field on it may have to be followed for two years.
fn list_findings(
  _: Coordinator,
  request: http.Request,
  span: Span,
  paging: owned.Wanted<10>,
) -> Page<Findings> {
  period = span.period()
  page = db.snapshot(tx => {
    listed = tx.page<Listed>(access.fields(), "code", paging.page())
    Page { items: listed.items.map(field => network.load(edit tx, field.code)), next: listed.next }
  })

  Page {
    items: page.items.map(found => request.compute(() => examine(found, period))),
    next: page.next,
  }
}

fn show_findings(_: SignedIn<Login>, request: http.Request, field: Code, span: Span) -> Findings {
  answer(request, span, () => db.snapshot(tx => network.load(edit tx, field)))
}

// Answers for the field that `load` returns, which may be a proposal's result.
pub fn answer(
  request: http.Request,
  span: Span,
  load: fn() -> Network fails error.Error,
) -> Findings {
  period = span.period()
  found = load()
  request.compute(() => examine(found, period))
}

fn examine(found: Network, period: Period) -> Findings {
  Period { from, until } = period
  var missed_targets = List<MissedTarget>(), overwrites = List<OverwrittenCopy>()
  for at, ahead in outlook.of_copies(found, from.minute, until.minute) {
    held = found.copies[at]
    if not ahead.meets_target {
      // If only what might land later is to blame, the last correction's forecast says the same.
      is_only_in_doubt = ahead.may_relapse and ahead.worst.minutes <= horizon.longest_delay
      corrected = if is_only_in_doubt { until.minute - 1 } else { ahead.worst.corrected }
      missed_targets.push(MissedTarget {
        agency: held.agency,
        is_approved: held.is_approved,
        target_minutes: held.target_minutes,
        worst_delay_minutes: ahead.delay_minutes(),
        corrected_at: Time { minute: corrected },
      })
    }

    for _, overwrite in ahead.overwrites {
      overwrites.push(OverwrittenCopy {
        agency: held.agency,
        is_approved: held.is_approved,
        overwrite: format.Flat(forecasts.view_overwrite(found, overwrite)),
      })
    }
  }

  Findings { field: found.field, source: found.source, from, until, missed_targets, overwrites }
}
