// Reads the server's replies, and builds the parts that a scene expects of them.
import json
import server/scenarios { Reply, TestClient }
import ./bodies { id_in }

// Returns a refusal's status, and its code and its field if it has them.
pub fn refusal_in(reply: Reply) -> Text {
  body = json.parse(reply.body)
  (["{reply.status()}"] + ["code", "field"].filter_map(name => body.at(name).opt_text())).join(" ")
}

// Follows a list to its end, two items at a time.
pub fn listed(client: TestClient, path: Str, field: Str) -> List<Text> {
  var values = List<Text>(), page = client.get("{path}?limit=2")
  loop {
    for at in 0..page.int_at("items.size") { values.push(page.text_at("items.{at}.{field}")) }
    next = json.parse(page.body).at("next").opt_text() else return values
    page = client.get("{path}?limit=2&after={next}")
  }
}

data ListedAdmin is json.Json { name: Text, invited: Bool, invited_by: Text?, inviter_left: Bool }

// Returns each item's fields in a line, with a dash for one that's left out.
pub fn admins_in(page: Reply) -> List<Text> {
  expect page.status() == 200 and not page.body.contains(`"invited_by":null`)
  json.decode<List<ListedAdmin>>(page.json_at("items"))
    .map(admin => "{admin.name} {admin.invited} {admin.invited_by else "-"} {admin.inviter_left}")
}

// ## Versions

// Begins an object that names a version of a site.
pub fn site_version(site: Str, version: Int) -> json.Writer {
  json.object().put("site_id", id_in(site)).put("version", version)
}

pub fn copied_from(site: Str, version: Int) -> Text { site_version(site, version).finish() }

// Returns where a version says that it came from, by each of the fields that can.
pub fn origin_in(version: Str) -> Text {
  ["copied_from", "restored_from", "rollout"]
    .filter(name => version.contains("\"{name}\":"))
    .map(name => "{name} {json.parse(version).at(name).json()}")
    .join(", ")
}

// ## Rollouts

pub fn is_rollout(reply: Reply, number: Int) -> Bool {
  reply.status() == 201 and reply.int_at("number") == number
}

pub fn is_over_by(reply: Reply, kbps: Int) -> Bool {
  refusal_in(reply) == "409 over_contract" and reply.contains(" {kbps} kbps over")
}

pub fn has_changes(reply: Reply, reserved_kbps: Int, changes: [Text]) -> Bool {
  reply.int_at("reserved_kbps") == reserved_kbps
    and reply.json_at("changes") == json.raw_list(changes)
}

// Returns a change as a reply shows it.
pub fn made(site: Str, version: Int, kbps: Int, restored_from: Int? = none) -> Text {
  change = site_version(site, version).put("expedited_kbps", kbps)
  (if restored_from is some(from) { change.put("restored_from", from) } else { change }).finish()
}
