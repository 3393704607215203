// The one route whose body may be over the server's limit. The library only reads such a body
// inside its route, so this takes its own turn afterwards. The server's limit can't be raised
// instead, since the health check has that and no other.
import error
import json
import type_parts
import server/db { Tx }
import server/http { Input, SignedIn }
import server/marks
import server/repeats
import server/row_ids { Searchable }
import server/verbs
import ./access { Admin }
import ./turns

pub const new_rollout = "POST /tenants/:tenant/rollouts"

// Adds the route as `router.change` would, with the turn between its body and its transaction.
pub fn add<A: record of Input, R: Searchable + verbs.Outcome of db.Recorded>(
  edit router: http.Router<Text>,
  handler: pure fn(Admin, edit Tx, ..A) -> R fails error.Error | json.Error allowing marks.InTx,
) {
  from handler

  route: LargeRoute<A> = new_rollout
  key_use = router.use_of_keys<R>(:optional)
  router.writes(route.planned, call => {
    turns.for_write(call.by.id, call.sent().read<Int>("tenant")).run(() => {
      key = repeats.key_sent(call, key_use)
      verbs.change_once<http.Router<Text>, Admin, A, R>(call, key, key_use, (admin, tx) => {
        handler(admin, edit tx, ..call.inputs<A>())
      })
    })
  })
}

type Planned = http.Planned<http.Writes, SignedIn<Text>>

// Its method and path, which are checked against its handler's inputs when the program is built.
type LargeRoute<A> { planned: read Planned }

LargeRoute<A: record of Input> is FromLiteral<()> {
  fn plan(pieces: [Str], _known: [type_parts.Nothing?]) -> Planned fails type_parts.Refused {
    var for_admin = http.Takes.new()
    for_admin.add<Int>("tenant")
    http.plan<http.Writes, Text, SignedIn<Text>>(
      pieces[0],
      Admin.checks,
      http.taken_by<A>,
      for_admin,
    )
  }

  fn fill(planned: Planned, .._holes: ()) -> LargeRoute<A> { LargeRoute { planned } }
}
