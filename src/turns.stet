// A tenant's writes wait for its lock, and each holds a database connection while it does. So they
// line up here first, where waiting takes nothing that other tenants need.
import error
import json
import type_parts
import server/db { Tx }
import server/http { Arrived, Input, OrderSteps, Response, SignedIn }
import server/marks
import server/repeats
import server/row_ids { Searchable }
import server/slots
import server/verbs
import ./access { Admin }

// One has the lock, and the next is ready for it.
const writes_at_once = 2
const longest_wait = 25s

pub data WritesTakeTurns { max_body: Size }

pub WritesTakeTurns is http.Order<Text> {
  fn answer(self, edit arrived: Arrived<Text>, steps: OrderSteps<Text>) -> Response {
    arrived.require_path()
    route = arrived.require_route()
    if route.writes { refuse_query(arrived.request()) }

    if sign_out_lines(edit arrived, route) is some((own, shared)) {
      arrived.read_body(steps, @max_body)
      return in_turn(own, 1, () => in_turn(shared, writes_at_once, () => arrived.run(steps, route)))
    }

    line = line_for(edit arrived, route) else return arrived.run(steps, route)

    // A client that's slow to send its body mustn't hold a turn meanwhile.
    arrived.read_body(steps, @max_body)
    in_turn(line, writes_at_once, () => arrived.run(steps, route))
  }
}

// No write takes anything in its query, and ignoring one such as `dry_run` would really publish.
fn refuse_query(request: http.Request) {
  if request.target().cut('?').1 is some(query) and not query.is_empty() {
    fail error.bad_request("a write takes nothing in its URL's query", code: "unexpected_query")
  }
}

fn in_turn<E>(line: Str, at_once: Int, write: fn() -> Response fails E) -> Response {
  slots.run_when_free(line, () => at_once, longest_wait, write)
    else fail error.with_retry_after(error.unavailable("no turn came", code: "busy"), 5s)
}

// Only a signed-in write to a tenant has a line.
fn line_for(edit arrived: Arrived<Text>, route: http.Match) -> Text? {
  if not route.writes or arrived.pattern(route) == large_path { return none }
  (_, spelled) = try arrived.values(route).first_where(((name, _)) => name == "tenant")
  tenant = try spelled.to_int()
  line_of(try arrived.caller(), tenant)
}

// The caller isn't admitted yet, so a line goes by their own tenant as well, and an outsider can
// neither lengthen another's line nor learn of it.
fn line_of(caller: Str, tenant: Int) -> Text {
  :admins_of(employer) = access.team_of(caller) else return "staff to {tenant}"

  // A write to another tenant gets 404, but it may first wait for its caller's logout.
  if employer == tenant { "admins of {employer}" } else { "admins of {employer} to others" }
}

// ## Logging out, a new password and a removal
// Each of these waits for that person's writes in the database, and so for any rollout that those
// are waiting for. Meanwhile it keeps out their new writes, so an admin can't stay in by writing.

// Staff write to every tenant, so they're only kept out for this long. The request is then refused.
pub const staff_patience = 500ms

// Returns a line for the person, and one for all of their tenant's admins or all staff. Each route
// has its own, so that wrong passwords, which are slowed down, can't hold up a removal.
fn sign_out_lines(edit arrived: Arrived<Text>, route: http.Match) -> (Text, Text)? {
  path = copy arrived.pattern(route)
  if not route.writes or path is not "/logout" | "/password" | "/accounts/:id" { return none }
  caller = try arrived.caller()
  person = if arrived.values(route) is [(_, id)] { id } else { caller }
  request = "{path} by {colleagues_of(caller)}"
  ("{request} for {person}", "{request} among {colleagues_of(person)}")
}

fn colleagues_of(account: Str) -> Text {
  if access.team_of(account) is :admins_of(employer) { "admins of {employer}" } else { "staff" }
}

// ## The route whose body is over the server's limit
// The library only reads such a body inside its route, so that takes its own turn afterwards. The
// server's limit can't be raised instead, since the health check has that and no other.

const large_path = "/tenants/:tenant/rollouts"

// Adds the route as `router.change` would, with the turn between its body and its transaction.
pub fn add_large_change<A: record of Input, R: Searchable + verbs.Outcome of db.Recorded>(
  edit router: http.Router<Text>,
  route: LargeRoute<A>,
  handler: pure fn(Admin, edit Tx, ..A) -> R fails error.Error | json.Error allowing marks.InTx,
) {
  from handler
  require route.planned.text() == "POST {large_path}"  // Any other would wait for two turns.

  key_use = router.use_of_keys<R>(:optional)
  router.writes(route.planned, call => {
    in_turn(line_of(call.by.id, call.sent().read<Int>("tenant")), writes_at_once, () => {
      key = repeats.key_sent(call, key_use)
      verbs.change_once<http.Router<Text>, Admin, A, R>(call, key, key_use, (admin, tx) => {
        handler(admin, edit tx, ..call.inputs<A>())
      })
    })
  })
}

type Planned = http.Planned<http.Writes, SignedIn<Text>>

// Its method and path, which are checked against its handler's inputs when the program is built.
pub type LargeRoute<A> { planned: read Planned }

pub LargeRoute<A: record of Input> is FromLiteral<()> {
  fn plan(pieces: [Str], _known: [type_parts.Nothing?]) -> Planned fails type_parts.Refused {
    var for_admin = http.Takes.new()
    for_admin.add<Int>("tenant")
    http.plan<http.Writes, Text, SignedIn<Text>>(
      pieces[0],
      Admin.checks,
      http.taken_by<A>,
      for_admin,
    )
  }

  fn fill(planned: Planned, .._holes: ()) -> LargeRoute<A> { LargeRoute { planned } }
}
