// The lines that requests wait in. A tenant's writes wait for its lock, and each holds a database
// connection while it does. So they line up here first, where waiting takes nothing that other
// tenants need. src/order.stet sends each request to its lines.
import error
import server/http { Response }
import server/slots
import ./access { Team }

const longest_wait = 25s

// Requests wait for each other only if their lines are equal.
type Line =
  | writes(by: Team, tenant: Int)
  | stray_writes(by: Team)
  | sign_outs_of_person(route: Text, by: Team, person: Text)
  | sign_outs_in_team(route: Text, by: Team, team: Team)

// Where it's two, one has its lock and the next is ready for it.
fn Line.at_once(self) -> Int {
  match self {
    :sign_outs_of_person(_, _, _) => 1
    :writes(_, _) | :stray_writes(_) | :sign_outs_in_team(_, _, _) => 2
  }
}

// A request gets its turn in `line`, and keeps it while it waits in any `next_line`.
pub type Turn { line: Line, next_line: Line? = none }

// The caller isn't admitted yet, so a line goes by their own team as well, and an outsider can
// neither lengthen another's line nor learn of it.
pub fn for_write(caller: Str, tenant: Int) -> Turn {
  by = access.team_of(caller)

  // A write to another tenant gets 404, but it may first wait for its caller's logout. So those
  // share one line, whichever tenants they name.
  is_stray = by is :admins_of(own) and own != tenant
  Turn { line: if is_stray { :stray_writes(by) } else { :writes(by, tenant) } }
}

// A sign-out is a logout, a new password or a removal. It waits for that person's writes in the
// database, and so for any rollout that those are waiting for. It lines up for the person first, so
// that repeats don't fill their team's line. Each route has its own lines, so that wrong passwords,
// which are slowed down, can't hold up a removal.
pub fn for_sign_out(route: Text, caller: Str, person: Text) -> Turn {
  by = access.team_of(caller)
  team = if person == caller { by } else { access.team_of(person) }
  Turn {
    line: :sign_outs_of_person(route, by, person),
    next_line: :sign_outs_in_team(route, by, team),
  }
}

pub fn Turn.run<E>(self, request: fn() -> Response fails E) -> Response {
  wait_in(@line, () => if @next_line is some(next) { wait_in(next, request) } else { request() })
}

fn wait_in<E>(line: Line, request: fn() -> Response fails E) -> Response {
  slots.run_when_free("{line}", () => line.at_once(), longest_wait, request)
    else fail error.with_retry_after(error.unavailable("no turn came", code: "busy"), 5s)
}
