// The one route that routers call. They poll it every few seconds, and the answer seldom changes.
import error
import json { Json }
import sql { Row }
import server/cached
import server/db
import server/http { Request, Response, SignedIn }
import server/row
import server/verbs { Verbs }
import ./access { RouterSite, RouterVersion }
import ./policy { Policy }

pub fn add_routes(edit router: http.Router<Text>) {
  router.with(http.Options { caller_kinds: ["device"] }, group => {
    group.read_with_access("GET /policy", fetch_policy)
  })
}

// Each call asks the database which version is current, so no copy of the server can answer with an
// older one. Only a version's content is cached, and that never changes.
fn fetch_policy(caller: SignedIn<Text>, request: Request) -> Response {
  // Every reply, even a 304, follows a lookup of the current version at the key's own site.
  claim if succeeds {
    last access.site_of_router(asked) returned site
      and identical(asked, caller)
      and last find_current returned current
      and current.site_id == site.id
  }

  // The router's ETag is compared with that version's, and a 304 needs a match.
  claim before Request.check_preconditions(_, held) {
    last find_current returned current and held == http.Version { tag: current.id }
  }

  claim if succeeds and result.status == 304 { Request.check_preconditions returned :not_modified }

  // A 200 has that version, and nothing else.
  claim if succeeds and result.status == 200 {
    last find_current returned current
      and last cached_body(_, current.id) returned body
      and result.bytes() == body.bytes
  }

  site = access.site_of_router(caller)
  id = find_current(site).id
  version = http.Version { tag: id }
  condition = request.check_preconditions(version)
  if condition is not :full { return condition.empty_response(version) }

  http.json(200, cached_body(site, id)).header("etag", version.etag())
}

data Current is Row { id: Text, site_id: Int }

fn find_current(site: RouterSite) -> Current {
  // The answer is what the database has just said, and never a remembered one.
  claim if succeeds {
    last db.one<Current> returned some(found) and result == found
  }

  current = db.one<Current>(
    "select id, site_id from {site.versions()} order by version desc limit 1"
  ) else fail error.new(404, "this site has no policy yet", code: "no_policy")

  // No proof sees what a statement returns, and only this one's filter keeps other tenants out.
  if current.site_id != site.id { panic("a router's statement found another site's version") }
  current
}

// All routers share the cache, so an entry's key has to be the id of the version that fills it.
fn cached_body(site: RouterSite, id: Text) -> Text {
  claim before cached.any_answer<Text, Text>(_, _, key, _) { key == id }
  claim before encode_version(_, encoded) { encoded == id }
  claim if succeeds {
    last cached.any_answer<Text, Text> returned body and result == body
  }

  cached.any_answer("policy_version", 1h, id, () => {
    claim if succeeds { last encode_version returned body and result == body }

    encode_version(site, id)
  })
}

data Fetched is Json { site_id: Int, version: Int, policy: Policy }

fn encode_version(site: RouterSite, id: Str) -> Text {
  claim if succeeds {
    last db.find<RouterVersion, sql.Rows<RouterVersion>, Str>(_, id) returned some(found)
      and result == json.encode(Fetched {
        site_id: found.site_id,
        version: found.version,
        policy: found.policy.value,
      })
  }

  found = row.required(db.find<RouterVersion>(site.versions(), id))
  json.encode(Fetched {
    site_id: found.site_id,
    version: found.version,
    policy: found.policy.value,
  })
}
