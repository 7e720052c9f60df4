// What a field would be like if a proposal were applied.
import json { Json }
import server/db
import server/http { SignedIn }
import server/row_ids { Id }
import ./access { Login, Transfers }
import ./calendar { Time }
import ./findings { Findings }
import ./forecasts { Forecast }
import ./inputs { Code }
import ./network { Network }
import ./outlook
import ./proposals
import ./query_times { Correction, Period, Span }
import ./strict_verbs { StrictVerbs }

pub fn add_routes(edit router: http.Router<Login>) {
  router.read("GET /fields/:field/proposals/:id/forecast", preview_forecast)
  router.read("GET /fields/:field/proposals/:id/findings", preview_findings)
  router.read("GET /fields/:field/proposals/:id/impact", show_impact)
}

data Preview { before: Network, after: Network }

// The proposal is open in the same snapshot, so this is the field that it was judged against.
fn load(field: Code, id: Int) -> Preview {
  (proposal, before) = db.snapshot(tx => {
    found = proposals.find(edit tx, field, id)
    found.check_open()
    (found, network.load(edit tx, field))
  })

  Preview { after: before.after(proposal.changes.value), before }
}

fn preview_forecast(
  _: SignedIn<Login>,
  request: http.Request,
  field: Code,
  id: Int,
  correction: Correction,
) -> Forecast {
  forecasts.answer(request, correction, () => load(field, id).after)
}

fn preview_findings(
  _: SignedIn<Login>,
  request: http.Request,
  field: Code,
  id: Int,
  span: Span,
) -> Findings {
  findings.answer(request, span, () => load(field, id).after)
}

data Impact is Json { field: Text, from: Time, until: Time, copies: List<CopyImpact> }
data CopyImpact { agency: Text, before: Side, after: Side }

// It has no delay if some correction never settles.
data Side { worst_delay_minutes: Int?, meets_target: Bool, overwritten_by: List<Id<Transfers>> }
Side is Json { writes_null = true }

fn show_impact(
  _: SignedIn<Login>,
  request: http.Request,
  field: Code,
  id: Int,
  span: Span,
) -> Impact {
  period = span.period()
  preview = load(field, id)
  request.compute(() => impact(preview, period))
}

fn impact(preview: Preview, period: Period) -> Impact {
  (before, after) = (sides(preview.before, period), sides(preview.after, period))

  var copies = List<CopyImpact>()
  for at, held in preview.before.copies {
    if before[at] != after[at] {
      copies.push(CopyImpact { agency: held.agency, before: before[at], after: after[at] })
    }
  }

  Impact { field: preview.before.field, from: period.from, until: period.until, copies }
}

// Returns a Side for each of the field's copies.
fn sides(found: Network, period: Period) -> List<Side> {
  outlook.of_copies(found, period.from.minute, period.until.minute).map(ahead => Side {
    worst_delay_minutes: ahead.delay_minutes(),
    meets_target: ahead.meets_target,
    overwritten_by: ahead.overwrites.map((at, _) => found.transfers[at].id).sorted(),
  })
}
