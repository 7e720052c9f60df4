// Generated proposals, consents and other changes, compared with the model in src/docket.tests.
import /src/docket { Move }
import /src/main { with_server }
import /src/register { Step }
import ./helpers/trials { Trial }

with main

test "proposals go as the model says, and change nothing until they do just what they showed" (
  moves: [Move; 25],
) {
  set_time_limit(120s)
  with_server(() => _ = Trial.after_moves(moves))
}

// After `Trial.after_moves([])`, each of these is valid alone, and bears on at least one of the
// others.
const rival_moves: List<Move> = [
  :apply(0, :steward),
  :apply(2, :coordinator),
  :delete(0, :steward),
  :withdraw_consent(0, 1, :steward),
  :replace_token(:tax),
  :consent(1, 0, :steward),
  :propose(:tax, :reschedule(2, :quick), none),
  :direct(Step { change: :remove_transfer(2) }),
  :direct(Step { change: :put_copy(:tax, :a_month) }),
  :direct(Step { change: :hand_over(:registry) }),
  :propose(:tax, :add(0, :roads, :slow), none),
]

test "any two rival moves at once end as if one came first" {
  set_time_limit(120s)
  first = each(0..rival_moves.size)
  second = each(first..rival_moves.size)
  with_server(() => Trial.after_moves([]).race([rival_moves[first], rival_moves[second]]))
}

test "three drawn moves at once end as some order of them does" (together: [Move; 3]) {
  set_time_limit(120s)
  with_server(() => Trial.after_moves([]).race(together))
}
