// Staff wait only half a second to be signed out, and the request then gets 503.
//
// A logout, a new password or a removal waits for that person's writes, which may be waiting for a
// rollout. Meanwhile it keeps out their new writes. That's right for an admin, who could otherwise
// stay in by writing. But staff write to every tenant, so the rollout would hold up the others.
import tasks
import server/db { Database, Tx }
import server/http { Response, Staff }
import ./access { Team }

const longest_wait = 500ms

fn is_limited(team: Team) -> Bool { team is :staff }

// ## A removal
// The route has its transaction, so it can set that one's lock timeout.

pub fn limit_removal(edit tx: Tx, remover: Staff<Text>, account: Str) {
  if is_limited(access.team_of_in(edit tx, remover, account)) {
    _ = tx.one<Text>("select set_config('lock_timeout', {longest_wait.ms()}::text, true)")
  }
}

// ## A logout
// This has a deadline. At a lock timeout the library would fail, but still end the session.

pub fn limit_logout<E>(account: Str, log_out: fn() -> Response fails E) -> Response {
  tasks.limit_waits(
    if is_limited(access.team_of(account)) { longest_wait } else { forever },
    log_out,
  )
}

// ## A new password
// A deadline would also count the time that it takes to check and hash the passwords. The library
// begins this transaction itself, so the lock timeout has to come with a database of its own. Only
// src/main.stet may provide a database, so it opens that one, and adds the route.

pub fn limit_database(edit database: Database) { database.lock_timeout = longest_wait }

pub fn needs_limited_database(account: Str) -> Bool { is_limited(access.team_of(account)) }
