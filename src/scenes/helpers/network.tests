// Tenants that already have sites and routers, which many scenes start from.
import json
import server/scenarios { Reply, TestClient, anonymous }
import /src/main { password_of, with_server }
import ./bodies { named, padded, policy_json, rollout_json, to_kbps }
import ./people { account_id, log_in }
import ./replies { is_rollout }
import ./test_tenant { TestTenant, add_tenant, post_key }

// ## One site

// Acme has a contract of 1000. Oslo is at version 1, with 100 kbps, and its router has fetched
// that.
pub data OneSite { staff: TestClient, acme: TestTenant, oslo: Text, router: TestClient }

pub fn with_one_site(scene: fn(OneSite)) {
  with_server(() => {
    staff = log_in("owner")
    acme = add_tenant(staff, "ann", 1000)
    (oslo, router) = acme.set_up_site("Oslo", 100)
    expect router.get("/policy").int_at("version") == 1
    scene(OneSite { staff, acme, oslo, router })
  })
}

// ## Three sites

// Acme has a contract of 1000, and a router at each site. Oslo has 600 kbps, and Rome 400.
pub data Network {
  staff: TestClient,
  acme: TestTenant,
  oslo: Text,
  rome: Text,
  lima: Text,
  routers: Map<Text, TestClient>,
}

pub fn with_network(scene: fn(Network)) {
  with_server(() => {
    staff = log_in("owner")
    acme = add_tenant(staff, "ann", 1000)
    (oslo, rome, lima) = (acme.add_site("Oslo"), acme.add_site("Rome"), acme.add_site("Lima"))
    routers = Map.of([oslo, rome, lima], site => (site, acme.add_router(site)))
    for (site, kbps) in [(oslo, 600), (rome, 400)] {
      expect acme.publish(site, policy_json(kbps)).status() == 201
    }

    scene(Network { staff, acme, oslo, rome, lima, routers })
  })
}

// Whether the site's router gets this version and this policy.
pub fn Network.serves(self, site: Str, version: Int, policy: Str) -> Bool {
  fetched = @routers[site].get("/policy")
  fetched.int_at("version") == version and fetched.json_at("policy") == policy
}

// All that a rollout could change.
pub fn Network.state(self) -> List<Text> {
  lists: List<Text> = ["{@acme.path}/sites", "{@acme.path}/rollouts"]
  (lists + [@oslo, @rome, @lima].map(site => "{site}/versions")).map(
    list => copy @acme.admin.get(list).body
  )
}

// ## A request for each route that writes

pub data GoodWrite { client: TestClient, route: Text, path: Text, body: Text }

pub fn GoodWrite.send(self, client: TestClient, after_path: Str = "") -> Reply {
  client.call(@route.cut(' ').0, "{@path}{after_path}", @body)
}

// Returns a request for each route that writes, and fails if one is missing. Each has an
// idempotency key of its own, and they all succeed if they're sent in this order.
pub fn Network.every_write(self) -> List<GoodWrite> {
  Network { staff, acme, oslo, rome, .. } = self
  (ann, tenant, site) = (acme.admin, acme.path, "/tenants/:tenant/sites/:site")
  expect is_rollout(acme.roll_out([to_kbps(rome, 1)]), 1)
  key = post_key(ann, oslo, "spare").text_at("id")
  code = staff.post("{tenant}/admins", named("cy")).text_at("code")

  password = password_of("ann")
  new_key = json.object().put("label", "new").put("password", password).finish()
  joining = json.object().put("code", code).put("password", password).finish()
  login = json.object().put("name", "ann").put("password", password).finish()
  change = json.object().put("old_password", password).put("new_password", password).finish()
  rollout = rollout_json([to_kbps(rome, 2)])
  listing: [(TestClient, Text, Text, Text)] = [
    (ann, "POST /tenants/:tenant/rollouts/:number/undo", "{tenant}/rollouts/1/undo", "\{\}"),
    (ann, "POST /tenants/:tenant/rollouts", "{tenant}/rollouts", rollout),
    (ann, "POST /tenants/:tenant/rollouts", "{tenant}/rollouts", padded(rollout, 100_000)),
    (ann, "POST /tenants/:tenant/sites", "{tenant}/sites", named("Bonn")),
    (ann, "POST {site}/versions", "{rome}/versions", policy_json(3)),
    (ann, "POST {site}/rollback", "{rome}/rollback", `{"version":1}`),
    (ann, "POST {site}/keys", "{oslo}/keys", new_key),
    (ann, "DELETE {site}/keys/:id", "{oslo}/keys/{key}", ""),
    (staff, "PUT /tenants/:tenant/contract", "{tenant}/contract", `{"contract_kbps":2000}`),
    (staff, "POST /tenants/:tenant/admins", "{tenant}/admins", named("dee")),
    (staff, "POST /tenants", "/tenants", `{"name":"Beta","contract_kbps":1}`),
    (staff, "POST /staff", "/staff", named("sam")),
    (anonymous(), "POST /join", "/join", joining),
    (anonymous(), "POST /login", "/login", login),
    (log_in("ann"), "POST /logout", "/logout", ""),
    (ann, "POST /password", "/password", change),
    (staff, "DELETE /accounts/:id", "/accounts/{account_id("ann")}", ""),
  ]

  var writes = List<GoodWrite>()
  for at, (client, route, path, body) in listing {
    keyed = client.with_header("idempotency-key", "write {at}")
    writes.push(GoodWrite { client: keyed, route, path, body })
  }

  for (method, pattern) in scenarios.served_routes() {
    expect method is "GET" | "HEAD" or writes.any(write => write.route == "{method} {pattern}")
  }

  writes
}
