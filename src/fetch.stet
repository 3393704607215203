// The one route that routers call. They poll it every few seconds, and the answer seldom changes.
import error
import json { Json }
import sql { Row }
import server/cached
import server/db
import server/http { Request, Response, SignedIn }
import server/row
import server/verbs { Verbs }
import ./access { RouterVersion }
import ./policy { Policy }

pub fn add_routes(edit router: http.Router<Text>) {
  router.with(http.Options { caller_kinds: ["device"] }, group => {
    group.read_with_access("GET /policy", fetch_policy)
  })
}

// Each call asks the database which version is current, so no copy of the server can answer with an
// older one. Only a version's content is cached, and that never changes.
fn fetch_policy(caller: SignedIn<Text>, request: Request) -> Response {
  versions = access.versions_for_router(caller)
  id = db.one<Text>("select id from {versions} order by version desc limit 1")
    else fail error.new(404, "this site has no policy yet", code: "no_policy")

  current = http.Version { tag: id }
  condition = request.check_preconditions(current)
  if condition is not :full { return condition.empty_response(current) }

  body = cached.any_answer("policy_version", 1h, id, () => encode_version(versions, id))
  http.json(200, body).header("etag", current.etag())
}

data Fetched is Json { site_id: Int, version: Int, policy: Policy }

fn encode_version(versions: sql.Rows<RouterVersion>, id: Str) -> Text {
  found = row.required(db.find<RouterVersion>(versions, id))
  json.encode(Fetched {
    site_id: found.site_id,
    version: found.version,
    policy: found.policy.value,
  })
}
