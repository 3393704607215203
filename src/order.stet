// Before a route runs, the server refuses a write's query, and has the write wait for its turn.
import error
import server/http { Arrived, OrderSteps, Response }
import ./accounts
import ./large_route
import ./turns { Turn }

pub data RequestOrder { max_body: Size }

pub RequestOrder is http.Order<Text> {
  fn answer(self, edit arrived: Arrived<Text>, steps: OrderSteps<Text>) -> Response {
    arrived.require_path()
    route = arrived.require_route()
    if not route.writes { return arrived.run(steps, route) }

    refuse_query(arrived.request())
    turn = turn_for(edit arrived, route) else return arrived.run(steps, route)

    // A client that's slow to send its body mustn't hold a turn meanwhile.
    arrived.read_body(steps, @max_body)
    turn.run(() => arrived.run(steps, route))
  }
}

// No write takes anything in its query, and ignoring one such as `dry_run` would really publish.
fn refuse_query(request: http.Request) {
  if request.target().cut('?').1 is some(query) and not query.is_empty() {
    fail error.bad_request("a write takes nothing in its URL's query", code: "unexpected_query")
  }
}

// A write that isn't signed in needs no turn, since its route will refuse it.
fn turn_for(edit arrived: Arrived<Text>, route: http.Match) -> Turn? {
  name = "{route.method} {arrived.pattern(route)}"
  if name == large_route.new_rollout {
    none  // It joins its tenant's line later, once it has its body.
  } else if accounts.sign_out_routes.has(name) {
    caller = try arrived.caller()
    turns.for_sign_out(name, caller, in_path(arrived, route, "id") else caller)
  } else if in_path(arrived, route, "tenant")?.to_int() is some(tenant) {
    turns.for_write(try arrived.caller(), tenant)
  } else {
    none  // The other writes, such as a login or a new tenant, take no tenant's lock.
  }
}

fn in_path(arrived: Arrived<Text>, route: http.Match, wanted: Str) -> Text? {
  (_, value) = try arrived.values(route).first_where(((name, _)) => name == wanted)
  value
}
