// Generated changes to the register, compared with the model in src/register.tests.
import tasks
import server/scenarios { Reply, TestClient }
import /src/main { with_server }
import /src/model
import /src/register { Agency, Register, Request, Step }
import ./helpers/clients { admin }
import ./helpers/requests { findings_under, forecast_under }
import ./helpers/saved { expect_lineage_holds, saved_rows }
import ./helpers/setups { join }

with main

pub data Trial { stewards: List<TestClient>, expected: Register }

// Without these, most drawn steps would name a row that isn't there.
const first_steps: List<Step> = [
  Step { change: :add_field(:business) },
  Step { change: :put_copy(:tax, :a_day) },
  Step { change: :put_copy(:police, :a_month) },
  Step { change: :put_copy(:roads, :a_month) },
  Step { change: :add_transfer(:business, :tax, :quick) },
  Step { change: :approve(:tax) },
  Step { change: :add_transfer(:tax, :police, :overnight) },
  Step { change: :approve(:police) },
  Step { change: :add_transfer(:police, :tax, :slow) },
  Step { change: :add_field(:tax), field: :debt },
  Step { change: :put_copy(:police, :a_day), field: :debt },
  Step { change: :add_transfer(:tax, :police, :quick), field: :debt },
]

pub fn Trial.after(steps: [Step]) -> Trial {
  var trial = Trial { stewards: Agency.all.map(agency => join(agency.name)), expected: Register {} }
  for step in first_steps + steps {
    request = trial.expected.request(step)
    reply = if step.change is :hand_over(_) {
      without_moving_arrivals(step.field.name, () => trial.send(request))
    } else {
      trial.send(request)
    }

    expect trial.expected.agrees(request, reply)
    expect saved_rows() == trial.expected.rows()
    expect_lineage_holds()
  }

  trial
}

fn Trial.send(self, request: Request) -> Reply {
  request.send(if request.agency() is some(agency) { @stewards[Int(agency)] } else { admin() })
}

// Rule 13, asked of the replies without the model.
fn without_moving_arrivals(field: Str, handover: fn() -> Reply) -> Reply {
  path = "/fields/{field}"
  before = [forecast_under(path), findings_under(path)]
  reply = handover()
  for at, after in [forecast_under(path), findings_under(path)] {
    was = before[at]
    if reply.status() == 200 {
      expect after.body == was.body.replace(was.json_at("source"), reply.json_at("source"))
    } else {
      expect after.body == was.body
    }
  }

  reply
}

test "every valid change is accepted and saved, and no other is" (steps: [Step; 40]) {
  set_time_limit(120s)
  with_server(() => {
    trial = Trial.after(steps)

    // What's saved is also what's forecast.
    from = model.change_of_clocks(2027, 3) - 3000
    for name, field in trial.expected.fields {
      get = "/fields/{name.name}"
      findings = admin().get("{get}/findings?from={model.moment(from)}&weeks=2").body
      model.check_findings(field, from, 2, findings)
      model.check_forecast(
        field,
        from,
        admin().get("{get}/forecast?corrected_at={model.moment(from)}").body,
      )
    }
  })
}

test "a drawn field is handed to each agency that has no copy, and no arrival moves" (
  steps: [Step; 10],
) {
  set_time_limit(120s)
  handovers = Agency.all.reversed().map(agency => Step { change: :hand_over(agency) })
  with_server(() => _ = Trial.after(copy steps[..] + handovers))
}

// Makes the changes at once. The answers and the rows have to be those of some order of them.
fn race(trial: Trial, steps: [Step]) {
  requests = steps.map(step => trial.expected.request(step))
  replies = tasks.map(requests, request => trial.send(request))
  expect_lineage_holds()
  expect is_explained(trial.expected, requests, replies, saved_rows())
}

fn is_explained(before: Register, requests: [Request], replies: [Reply], rows: [Text]) -> Bool {
  if requests.is_empty() { return before.rows() == rows }

  for first in 0..requests.size {
    var after = copy before, later_requests = copy requests, later_replies = copy replies
    if after.agrees(later_requests.remove(first), later_replies.remove(first))
        and is_explained(after, later_requests, later_replies, rows) {
      return true
    }
  }

  false
}

// After `before_rivals`, each of these is valid alone, and rules out at least one of the others.
const rivals: List<Step> = [
  Step { change: :remove_transfer(1) },
  Step { change: :remove_transfer(2) },
  Step { change: :remove_transfer(3) },
  Step { change: :approve(:roads) },
  Step { change: :withdraw(:police) },
  Step { change: :remove_copy(:police) },
  Step { change: :add_transfer(:police, :roads, :quick) },
  Step { change: :remove_field, field: :debt },
  Step { change: :put_copy(:roads, :a_day), field: :debt },
  Step { change: :hand_over(:roads), field: :debt },
  Step { change: :remove_field, field: :debt, caller: :steward },
  Step { change: :hand_over(:registry) },
  Step { change: :add_transfer(:business, :roads, :quick) },
]

// Tax fills the police twice, and roads once. Nobody copies "debt".
const before_rivals: List<Step> = [
  Step { change: :remove_transfer(2) },
  Step { change: :add_transfer(:tax, :police, :slow) },
  Step { change: :add_transfer(:tax, :roads, :quick) },
  Step { change: :remove_copy(:police), field: :debt },
]

test "any two rival changes at once end as if one came first" {
  set_time_limit(120s)
  first = each(0..rivals.size)
  second = each(first..rivals.size)
  with_server(() => race(Trial.after(before_rivals), [rivals[first], rivals[second]]))
}

test "two handovers and a transfer from the old source at once end as some order of them does" {
  first = each(0..3)
  together: [register.Change; 3] = [
    :hand_over(:roads),
    :hand_over(:registry),
    :add_transfer(:tax, :police, :slow),
  ]
  steps = List.filled_by(3, at => Step { change: together[(first + at) % 3], field: :debt })
  with_server(() => race(Trial.after([]), steps))
}

test "three drawn changes at once end as some order of them does" (
  steps: [Step; 4],
  together: [Step; 3],
) {
  set_time_limit(120s)
  with_server(() => race(Trial.after(steps), together))
}
