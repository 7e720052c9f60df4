// A router's `read`, `query` and `change`, made strict (rule 14 in NOTES.md). The library's own
// ignore a name in a query, or a whole body, that a handler doesn't read. These refuse it.
//
// No route lists what it takes, since its handler's parameters already say that:
// 1. `HasQueryNames` gives the names that one parameter's type reads from the query.
// 2. `taken_by` adds those up for all of a handler's inputs as the program is built, and notes
//    whether one of them is the body.
// 3. `Strict` wraps the handler's caller, and refuses whatever else was sent. It's a caller because
//    the library checks that first, before it looks at an idempotency key or runs the handler.
// 4. Each verb gives the library a handler that takes a `Strict`, and unwraps it for the real one.
import error
import format
import json { Json }
import serving
import url
import server/db { Tx }
import server/http { Input, Reply }
import server/marks
import server/repeats
import server/row_ids { Searchable }
import server/verbs { Caller, Outcome, Route }

// ## What a route takes

// A query record has its fields' names, and any other input has none.
pub trait HasQueryNames { const in_query: List<Str> = [] }

every http.Query is HasQueryNames {
  in_query = format.names_of<Self, http.InQuery>()
}

every other type is HasQueryNames {}

data Taken { in_query: List<Str> = [], has_body: Bool = false }

// A is a record with a field for each of a handler's inputs, and the loop visits their types.
const taken_by<A: record of Input + HasQueryNames>: Taken = {
  var taken = Taken {}
  for part<F> in A {
    taken.in_query.extend(F.in_query)
    if F.source is :body { taken.has_body = true }
  }

  taken
}

data EmptyObject is Json {}

fn Taken.refuse_the_rest(self, request: http.Request) {
  (_, query) = request.target().cut('?')
  for param in url.parse_query(query else "") {
    if not @in_query.has(param.name) {
      refusal = error.bad_request("isn't a known field", code: "unknown_name")
      fail error.with_field(refusal, param.name)
    }
  }

  // A body that the handler reads has its names checked by the library. Any other can only be seen
  // through `any_sent`, an opt-out that lets code read what its route hasn't declared. That's safe
  // here, since the body is only tested for being empty, and nothing in it reaches the handler.
  sent = request.any_sent()
  if not @has_body and not sent.body().is_empty() { _ = sent.json_strict<EmptyObject>() }
}

// The caller W, who has sent nothing but the inputs A.
pub type Strict<W, A> { caller: W }

pub Strict<W: Caller<C>, A: record of Input + HasQueryNames> is Caller {
  checks = W.checks
  role = W.role
  may_write = W.may_write
  never_refuses = W.never_refuses

  // This runs after the sign-in, and before an idempotency key is looked at.
  fn enter(by: W.By, request: http.Request) {
    W.enter(by, request)
    taken_by<A>.refuse_the_rest(request)
  }

  fn admit(take by: W.By, given: W.Given, edit tx: W.Tx) -> Strict<W, A> {
    Strict { caller: W.admit(by, given, edit tx) }
  }

  fn rank(self) -> Int { @caller.rank() }
}

// ## The verbs

// Import this by name, and a router has the methods below.
pub trait StrictVerbs: verbs.Verbs {}
pub http.Router<C: Copy + Owned> is StrictVerbs

pub inline fn StrictVerbs.read<W: Caller<Self.Id>, A: record of Input + HasQueryNames, R: Reply>(
  edit self,
  route: Route<http.Reads, Self.Id, Strict<W, A>, A, R>,
  handler: exposed fn(W, ..A) -> R fails error.Error allowing serving.Traceless and marks.InRead,
) {
  from handler

  verbs.Verbs.read(
    edit self,
    route,
    (strict: Strict<W, A>, ..inputs) => handler(strict.caller, ..inputs),
  )
}

pub inline fn StrictVerbs.query<W: Caller<Self.Id>, A: record of Input + HasQueryNames, R: Reply>(
  edit self,
  route: Route<http.Reads, Self.Id, Strict<W, A>, A, R>,
  handler: readonly fn(W, edit Tx, ..A) -> R fails error.Error allowing serving.Reads,
) {
  from handler

  verbs.Verbs.query(edit self, route, (strict: Strict<W, A>, edit tx: Tx, ..inputs) => {
    handler(strict.caller, edit tx, ..inputs)
  })
}

pub inline fn StrictVerbs.change<W: Caller<Self.Id>, A: record of Input + HasQueryNames, R: Searchable + Outcome of db.Recorded>(
  edit self,
  route: Route<http.Writes, Self.Id, Strict<W, A>, A, R>,
  handler: pure fn(W, edit Tx, ..A) -> R fails error.Error allowing marks.InTx,
  key: repeats.Use = :optional,
) {
  from handler

  verbs.Verbs.change(edit self, route, (strict: Strict<W, A>, edit tx: Tx, ..inputs) => {
    handler(strict.caller, edit tx, ..inputs)
  }, key)
}
