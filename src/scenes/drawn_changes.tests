// Generated changes to the register, compared with the model in src/register.tests.
import /src/docket { Move }
import /src/main { with_server }
import /src/model
import /src/register { Agency, Step }
import ./helpers/clients { admin }
import ./helpers/trials { Trial }

with main

test "every valid change is accepted and saved, and no other is" (steps: [Step; 40]) {
  set_time_limit(120s)
  with_server(() => {
    trial = Trial.after_steps(steps)

    // What's saved is also what's forecast.
    from = model.change_of_clocks(2027, 3) - 3000
    for name, field in trial.expected.register.fields {
      get = "/fields/{name.name}"
      findings = admin().get("{get}/findings?from={model.moment(from)}&weeks=2").body
      model.check_findings(field, from, 2, findings)
      model.check_forecast(
        field,
        from,
        admin().get("{get}/forecast?corrected_at={model.moment(from)}").body,
      )
    }
  })
}

test "a drawn field is handed to each agency that has no copy, and no arrival moves" (
  steps: [Step; 10],
) {
  set_time_limit(120s)
  handovers = Agency.all.reversed().map(agency => Step { change: :hand_over(agency) })
  with_server(() => _ = Trial.after_steps(copy steps[..] + handovers))
}

fn as_moves(steps: [Step]) -> List<Move> { steps.map(step => Move.direct(step)) }

// After `before_rivals`, each of these is valid alone, and rules out at least one of the others.
const rivals: List<Step> = [
  Step { change: :remove_transfer(1) },
  Step { change: :remove_transfer(2) },
  Step { change: :remove_transfer(3) },
  Step { change: :approve(:roads) },
  Step { change: :withdraw_approval(:police) },
  Step { change: :remove_copy(:police) },
  Step { change: :add_transfer(:police, :roads, :quick) },
  Step { change: :remove_field, field: :debt },
  Step { change: :put_copy(:roads, :a_day), field: :debt },
  Step { change: :hand_over(:roads), field: :debt },
  Step { change: :remove_field, field: :debt, caller: :steward },
  Step { change: :hand_over(:registry) },
  Step { change: :add_transfer(:business, :roads, :quick) },
]

// Tax fills the police twice, and roads once. Nobody copies "debt".
const before_rivals: List<Step> = [
  Step { change: :remove_transfer(2) },
  Step { change: :add_transfer(:tax, :police, :slow) },
  Step { change: :add_transfer(:tax, :roads, :quick) },
  Step { change: :remove_copy(:police), field: :debt },
]

test "any two rival changes at once end as if one came first" {
  set_time_limit(120s)
  first = each(0..rivals.size)
  second = each(first..rivals.size)
  with_server(() => Trial.after_steps(before_rivals)
    .race(as_moves([rivals[first], rivals[second]])))
}

test "two handovers and a transfer from the old source at once end as some order of them does" {
  first = each(0..3)
  together: [register.Change; 3] = [
    :hand_over(:roads),
    :hand_over(:registry),
    :add_transfer(:tax, :police, :slow),
  ]
  steps = List.filled_by(3, at => Step { change: together[(first + at) % 3], field: :debt })
  with_server(() => Trial.after_steps([]).race(as_moves(steps)))
}

test "three drawn changes at once end as some order of them does" (
  steps: [Step; 4],
  together: [Step; 3],
) {
  set_time_limit(120s)
  with_server(() => Trial.after_steps(steps).race(as_moves(together)))
}
