// Builds the JSON that scenes send. A site is always given by its path.
import json

pub fn named(name: Str) -> Text { json.object().put("name", name).finish() }

pub fn padded(body: Str, size: Int) -> Text { " ".repeat(size - body.size) + body }

pub fn id_in(site: Str) -> Int {
  site.cut_last('/').1?.to_int() else panic("a path ends with an id")
}

// ## Policies

// Markings and queues are written as `name=value`, with spaces between them. A value may be any
// JSON. By default, neither list is in the order of its names.
pub fn policy_json(
  kbps: Int,
  markings: Str = "voice=46 bulk=0",
  queues: Str = "voice=30 rest=70",
) -> Text {
  json.object()
    .put("expedited_kbps", kbps)
    .raw_list("markings", entries(markings, "class", "dscp"))
    .raw_list("queues", entries(queues, "name", "weight"))
    .finish()
}

fn entries(pairs: Str, name_field: Str, value_field: Str) -> List<Text> {
  pairs.words().map(pair => {
    (name, value) = pair.cut('=')
    json.object().put(name_field, name).raw(value_field, value else panic("= is missing")).finish()
  })
}

// Both its markings and its queues differ from the default ones.
pub fn other_policy(kbps: Int) -> Text { policy_json(kbps, "voice=40", "default=100") }

// ## Rollouts

pub fn rollout_json(changes: [Text], take more: json.Writer = json.object()) -> Text {
  more.raw_list("changes", changes).finish()
}

pub fn commented(comment: Str) -> json.Writer { json.object().put("comment", comment) }

pub fn as_dry_run() -> json.Writer { json.object().put("dry_run", true) }

// Begins a rollout's change, which still has to say what the site gets.
pub fn change_of(site: Str, if_version: Int? = none) -> json.Writer {
  change = json.object().put("site_id", id_in(site))
  if if_version is some(version) { change.put("if_version", version) } else { change }
}

pub fn to_policy(site: Str, policy: Str, if_version: Int? = none) -> Text {
  change_of(site, if_version).raw("policy", policy).finish()
}

pub fn to_version(site: Str, version: Int, if_version: Int? = none) -> Text {
  change_of(site, if_version).put("restore", version).finish()
}

pub fn to_kbps(site: Str, kbps: Int, if_version: Int? = none) -> Text {
  change_of(site, if_version).put("expedited_kbps", kbps).finish()
}
