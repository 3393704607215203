// A tenant's writes wait for its lock, and each holds a database connection while it does. So they
// line up here first, where waiting takes nothing that other tenants need.
import error
import server/http { Arrived, OrderSteps, Response }
import server/slots
import ./access

// One has the lock, and the next is ready for it.
const writes_at_once = 2
const longest_wait = 25s

pub data WritesTakeTurns { max_body: Size }

pub WritesTakeTurns is http.Order<Text> {
  fn answer(self, edit arrived: Arrived<Text>, steps: OrderSteps<Text>) -> Response {
    arrived.require_path()
    route = arrived.require_route()
    line = line_for(edit arrived, route) else return arrived.run(steps, route)

    // A client that's slow to send its body mustn't hold a turn meanwhile.
    arrived.read_body(steps, @max_body)
    slots.run_when_free(line, () => writes_at_once, longest_wait, () => arrived.run(steps, route))
      else fail error.with_retry_after(error.unavailable("no turn came", code: "busy"), 5s)
  }
}

// Only a signed-in write to a tenant has a line. The caller isn't admitted yet, so it goes by their
// own tenant as well, and an outsider can neither lengthen another's line nor learn of it.
fn line_for(edit arrived: Arrived<Text>, route: http.Match) -> Text? {
  if not route.writes { return none }
  (_, spelled) = try arrived.values(route).first_where(((name, _)) => name == "tenant")
  tenant = try spelled.to_int()
  match access.employer_of(try arrived.caller()) {
    some(employer) => "admins of {employer} to {tenant}"
    none => "staff to {tenant}"
  }
}
