// Generated proposals, consents and other changes, compared with the model in src/docket.tests.
import tasks
import server/scenarios { Reply, TestClient }
import /src/docket { Call, Docket, Move }
import /src/main { with_server }
import /src/register { Step }
import ./drawn_changes { Trial }
import ./helpers/clients { admin, with_token }
import ./helpers/requests { findings_under, forecast_under, proposals_listed, waiting_on }
import ./helpers/saved { expect_lineage_holds, saved_rows }

with main

data Hearing { stewards: List<TestClient>, expected: Docket }

// These leave two agreed proposals, and one that waits for the police.
const first_moves: List<Move> = [
  :propose(:roads, :reschedule(0, :slow), none),
  :consent(0, 0, :steward),
  :propose(:tax, :remove(1), :add(0, :police, :quick)),
  :propose(:police, :remove(2), :add(0, :roads, :quick)),
  :consent(0, 0, :coordinator),
  :consent(0, 1, :steward),
]

fn Hearing.after(moves: [Move]) -> Hearing {
  trial = Trial.after([])
  var hearing = Hearing { stewards: trial.stewards, expected: Docket { register: trial.expected } }
  for move in first_moves + moves { hearing.make(move) }
  hearing
}

fn Hearing.make(edit self, move: Move) {
  call = @expected.call(move)
  before = views_of("/fields/address")
  shown = if move is :apply(..) { views_of(call.path()) } else { before }

  reply = @send(call)
  expect @expected.agrees(call, reply)
  expect saved_rows() == @expected.register.rows() and proposal_lines() == @expected.lines()
  expect_lineage_holds()

  // Rule 11, asked of the replies without the model.
  is_applied = move is :apply(..) and reply.status() == 200
  if move is not :direct(_) {
    expect views_of("/fields/address") == if is_applied { shown } else { before }
  }

  if move is :replace_token(agency) {
    @stewards[Int(agency)] = with_token(agency.name, reply.text_at("token"))
  }

  expect waiting_on(@stewards[Int(call.agency)]) == @expected.waiting_on(call.agency)
}

fn Hearing.send(self, call: Call) -> Reply {
  call.send(if call.by is some(agency) { @stewards[Int(agency)] } else { admin() })
}

fn views_of(path: Str) -> (Text, Text) { (forecast_under(path).body, findings_under(path).body) }

fn proposal_lines() -> List<Text> {
  listed = proposals_listed()
  if listed.status() == 404 { return [] }
  List.filled_by(listed.int_at("items.size"), at => {
    ["id", "status", "waiting_for"].map(name => listed.text_at("items.{at}.{name}")).join(" ")
  })
}

test "proposals go as the model says, and change nothing until they do just what they showed" (
  moves: [Move; 25],
) {
  set_time_limit(120s)
  with_server(() => _ = Hearing.after(moves))
}

// Makes the moves at once. The answers and what's saved have to be those of some order of them.
fn Hearing.race(self, moves: [Move]) {
  calls = moves.map(move => @expected.call(move))
  replies = tasks.map(calls, call => @send(call))
  expect_lineage_holds()
  expect is_heard(@expected, calls, replies, (saved_rows(), proposal_lines()))
}

fn is_heard(
  before: Docket,
  calls: [Call],
  replies: [Reply],
  saved: (List<Text>, List<Text>),
) -> Bool {
  if calls.is_empty() { return (before.register.rows(), before.lines()) == saved }

  for first in 0..calls.size {
    var after = copy before, later_calls = copy calls, later_replies = copy replies
    if after.agrees(later_calls.remove(first), later_replies.remove(first))
        and is_heard(after, later_calls, later_replies, saved) {
      return true
    }
  }

  false
}

// After `first_moves`, each of these is valid alone, and bears on at least one of the others.
const rival_moves: List<Move> = [
  :apply(0, :steward),
  :apply(2, :coordinator),
  :delete(0, :steward),
  :withdraw(0, 1, :steward),
  :replace_token(:tax),
  :consent(1, 0, :steward),
  :propose(:tax, :reschedule(2, :quick), none),
  :direct(Step { change: :remove_transfer(2) }),
  :direct(Step { change: :put_copy(:tax, :a_month) }),
  :direct(Step { change: :hand_over(:registry) }),
  :propose(:tax, :add(0, :roads, :slow), none),
]

test "any two rival moves at once end as if one came first" {
  set_time_limit(120s)
  first = each(0..rival_moves.size)
  second = each(first..rival_moves.size)
  with_server(() => Hearing.after([]).race([rival_moves[first], rival_moves[second]]))
}

test "three drawn moves at once end as some order of them does" (together: [Move; 3]) {
  set_time_limit(120s)
  with_server(() => Hearing.after([]).race(together))
}
