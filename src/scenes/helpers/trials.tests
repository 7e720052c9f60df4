// Sends generated requests to the server and to a model of it, and expects the two to agree. The
// model is in src/docket.tests, which leaves changes to the register to src/register.tests.
import tasks
import server/scenarios { Reply, TestClient }
import /src/docket { Call, Docket, Move }
import /src/register { Agency, Register, Step }
import ./clients { admin, with_token }
import ./requests { findings_under, forecast_under, proposals_listed, waiting_on }
import ./saved { expect_lineage_holds, saved_rows }
import ./setups { join }

// One scene's stewards, in the order of `Agency.all`, and the model after the requests so far.
pub data Trial { stewards: List<TestClient>, expected: Docket }

fn Trial.send(self, call: Call) -> Reply {
  call.send(if call.by is some(agency) { @stewards[Int(agency)] } else { admin() })
}

// ## Changes to the register

// Without these, most drawn steps would name a row that isn't there.
const first_steps: List<Step> = [
  Step { change: :add_field(:business) },
  Step { change: :put_copy(:tax, :a_day) },
  Step { change: :put_copy(:police, :a_month) },
  Step { change: :put_copy(:roads, :a_month) },
  Step { change: :add_transfer(:business, :tax, :quick) },
  Step { change: :approve(:tax) },
  Step { change: :add_transfer(:tax, :police, :overnight) },
  Step { change: :approve(:police) },
  Step { change: :add_transfer(:police, :tax, :slow) },
  Step { change: :add_field(:tax), field: :debt },
  Step { change: :put_copy(:police, :a_day), field: :debt },
  Step { change: :add_transfer(:tax, :police, :quick), field: :debt },
]

// Begins a trial, and checks each step's answer and the rows that it leaves.
pub fn Trial.after_steps(steps: [Step]) -> Trial {
  var trial = Trial {
    stewards: Agency.all.map(agency => join(agency.name)),
    expected: Docket { register: Register {} },
  }

  for step in first_steps + steps {
    call = trial.expected.call(:direct(step))
    reply = if step.change is :hand_over(_) {
      without_moving_arrivals(step.field.name, () => trial.send(call))
    } else {
      trial.send(call)
    }

    expect trial.expected.agrees(call, reply)
    expect saved_rows() == trial.expected.register.rows()
    expect_lineage_holds()
  }

  trial
}

// Rule 13, asked of the replies without the model.
fn without_moving_arrivals(field: Str, handover: fn() -> Reply) -> Reply {
  path = "/fields/{field}"
  before = [forecast_under(path), findings_under(path)]
  reply = handover()
  for at, after in [forecast_under(path), findings_under(path)] {
    was = before[at]
    if reply.status() == 200 {
      expect after.body == was.body.replace(was.json_at("source"), reply.json_at("source"))
    } else {
      expect after.body == was.body
    }
  }

  reply
}

// ## Proposals

// These leave two agreed proposals, and one that waits for the police.
const first_moves: List<Move> = [
  :propose(:roads, :reschedule(0, :slow), none),
  :consent(0, 0, :steward),
  :propose(:tax, :remove(1), :add(0, :police, :quick)),
  :propose(:police, :remove(2), :add(0, :roads, :quick)),
  :consent(0, 0, :coordinator),
  :consent(0, 1, :steward),
]

// Begins a trial, and checks each move as a step is checked, and the proposals and previews too.
pub fn Trial.after_moves(moves: [Move]) -> Trial {
  var trial = Trial.after_steps([])
  for move in first_moves + moves { trial.make(move) }
  trial
}

fn Trial.make(edit self, move: Move) {
  call = @expected.call(move)
  before = views_of("/fields/address")
  shown = if move is :apply(..) { views_of(call.path()) } else { before }

  reply = @send(call)
  expect @expected.agrees(call, reply)
  expect saved_rows() == @expected.register.rows() and proposal_lines() == @expected.lines()
  expect_lineage_holds()

  // Rule 11, asked of the replies without the model.
  is_applied = move is :apply(..) and reply.status() == 200
  if move is not :direct(_) {
    expect views_of("/fields/address") == if is_applied { shown } else { before }
  }

  if move is :replace_token(agency) {
    @stewards[Int(agency)] = with_token(agency.name, reply.text_at("token"))
  }

  expect waiting_on(@stewards[Int(call.agency)]) == @expected.waiting_on(call.agency)
}

fn views_of(path: Str) -> (Text, Text) { (forecast_under(path).body, findings_under(path).body) }

fn proposal_lines() -> List<Text> {
  listed = proposals_listed()
  if listed.status() == 404 { return [] }
  List.filled_by(listed.int_at("items.size"), at => {
    ["id", "status", "waiting_for"].map(name => listed.text_at("items.{at}.{name}")).join(" ")
  })
}

// ## Requests at once

// Makes the moves at once. The answers and what's saved have to be those of some order of them.
pub fn Trial.race(self, moves: [Move]) {
  calls = moves.map(move => @expected.call(move))
  replies = tasks.map(calls, call => @send(call))
  expect_lineage_holds()
  expect is_explained(@expected, calls, replies, (saved_rows(), proposal_lines()))
}

// Whether the model, given the calls in some order, answers with these replies and saves the same.
fn is_explained(
  before: Docket,
  calls: [Call],
  replies: [Reply],
  saved: (List<Text>, List<Text>),
) -> Bool {
  if calls.is_empty() { return (before.register.rows(), before.lines()) == saved }

  for first in 0..calls.size {
    var after = copy before, later_calls = copy calls, later_replies = copy replies
    if after.agrees(later_calls.remove(first), later_replies.remove(first))
        and is_explained(after, later_calls, later_replies, saved) {
      return true
    }
  }

  false
}
