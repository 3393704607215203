// A tenant with an admin, and the requests that they and its routers send.
import json
import server/scenarios { Reply, TestClient, as_user }
import /src/main { password_of }
import ./bodies { id_in, named, policy_json, rollout_json }
import ./people { accept }
import ./replies { origin_in }

pub data TestTenant { path: Text, admin: TestClient }

pub fn post_tenant(client: TestClient, name: Str, contract_kbps: Int) -> Reply {
  body = json.object().put("name", name).put("contract_kbps", contract_kbps).finish()
  client.post("/tenants", body)
}

// Its admin has the same name.
pub fn add_tenant(staff: TestClient, name: Str, contract_kbps: Int) -> TestTenant {
  path = "/tenants/{post_tenant(staff, name, contract_kbps).int_at("id")}"
  TestTenant { path, admin: add_admin(staff, path, name) }
}

pub fn add_admin(staff: TestClient, tenant_path: Str, name: Str) -> TestClient {
  accept(staff.post("{tenant_path}/admins", named(name)))
}

pub fn set_contract(client: TestClient, tenant: TestTenant, kbps: Int) -> Reply {
  client.put("{tenant.path}/contract", json.object().put("contract_kbps", kbps).finish())
}

// Returns the same tenant, with its requests sent by this client.
pub fn TestTenant.by(self, client: TestClient) -> TestTenant {
  TestTenant { ..self, admin: client }
}

pub fn TestTenant.with_key(self, key: Str) -> TestTenant {
  @by(@admin.with_header("idempotency-key", key))
}

pub const unsorted_names: List<Text> = ["e", "b", "g", "a", "f", "c", "d"]

// ## Sites and versions

// Returns the site's path.
pub fn TestTenant.add_site(self, name: Str) -> Text {
  "{@path}/sites/{@admin.post("{@path}/sites", named(name)).int_at("id")}"
}

// Returns the site's path, and its router.
pub fn TestTenant.set_up_site(self, name: Str, kbps: Int) -> (Text, TestClient) {
  site = @add_site(name)
  expect @publish(site, policy_json(kbps)).status() == 201
  (site, @add_router(site))
}

// `copy_from` is JSON.
pub fn TestTenant.post_site(self, name: Str, copy_from: Str) -> Reply {
  @admin.post("{@path}/sites", json.object().put("name", name).raw("copy_from", copy_from).finish())
}

pub fn TestTenant.copy_site(self, name: Str, original: Str) -> Reply {
  @post_site(name, "{id_in(original)}")
}

// Returns the path of the site that was added, which has to show this version and bandwidth.
pub fn TestTenant.added(self, reply: Reply, version: Int, kbps: Int) -> Text {
  site = "{@path}/sites/{reply.int_at("id")}"
  expect reply.status() == 201 and reply.body == @admin.get(site).body
  expect reply.int_at("version") == version and reply.int_at("expedited_kbps") == kbps
  site
}

pub fn TestTenant.publish(self, site: Str, body: Str) -> Reply {
  @admin.post("{site}/versions", body)
}

pub fn TestTenant.roll_back(self, site: Str, version: Int) -> Reply {
  @admin.post("{site}/rollback", json.object().put("version", version).finish())
}

pub fn TestTenant.has_version(
  self,
  site: Str,
  version: Int,
  policy: Str,
  origin: Str = "",
) -> Bool {
  shown = @admin.get("{site}/versions/{version}")
  shown.json_at("policy") == policy and origin_in(shown.body) == origin
}

pub fn TestTenant.roll_out(self, changes: [Text], take more: json.Writer = json.object()) -> Reply {
  @admin.post("{@path}/rollouts", rollout_json(changes, more))
}

pub fn TestTenant.undo(self, number: Int, take body: json.Writer = json.object()) -> Reply {
  @admin.post("{@path}/rollouts/{number}/undo", body.finish())
}

// ## Routers

pub fn post_key(admin: TestClient, site: Str, label: Str) -> Reply {
  form = json.object().put("label", label).put("password", password_of(admin.name))
  admin.post("{site}/keys", form.finish())
}

pub fn router_with(issued: Reply) -> TestClient {
  as_user(issued.text_at("label")).with_header("authorization", "Bearer {issued.text_at("key")}")
}

pub fn TestTenant.add_router(self, site: Str) -> TestClient {
  router_with(post_key(@admin, site, "edge"))
}

// Returns the router, which now sends the ETag of the policy that it has just fetched.
pub fn up_to_date(router: TestClient) -> TestClient {
  holding(router, router.get("/policy").header("etag"))
}

pub fn holding(router: TestClient, etag: Str) -> TestClient {
  router.with_header("if-none-match", etag)
}
