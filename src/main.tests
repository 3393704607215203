// The scenes of what holds for many routes alike. Those of each subject are in src/scenes/:
// - accounts, leavers, tenants, publishing, copies, rollouts and routers, by what's asked for.
// - waiting, for who waits behind a tenant's writes, and for clients that hang up.
// - database_rules, for what Postgres refuses, and upgrades, for what an earlier build saved.
// - registry_model and roster_model, which compare the server with plain models.
// - isolation, which searches every route for a way to another tenant's data.
// src/main.fakes starts the server, and src/scenes/helpers/ has what several files share.
import json
import server/scenarios { TestClient, anonymous, set_peer }
import ./scenes/helpers/bodies {
  as_dry_run, change_of, named, padded, policy_json, rollout_json, to_kbps, to_policy,
}
import ./scenes/helpers/network { Network, OneSite, with_network, with_one_site }
import ./scenes/helpers/other_program { saved_rows }
import ./scenes/helpers/people { account_id, log_in }
import ./scenes/helpers/replies { is_rollout, listed, refusal_in }
import ./scenes/helpers/test_tenant { add_tenant, post_key, router_with, up_to_date }

with main

// ## The size of a body

// Returns a policy of exactly this many bytes, some of which are in two-byte characters.
fn policy_of_size(size: Int) -> Text {
  markings = List.filled_by(569, at => "{"é".repeat(45)}{at.zero_pad(3)}=1")
  short = policy_json(0, "NAME=1 {markings.join(" ")}", "all=100")
  short.replace("NAME", "x".repeat(size - short.size + 4))
}

test "a rollout's body may be 1 MiB, a policy in it 64 KiB, and any other body 64 KiB" {
  with_network(net => {
    Network { acme, oslo, rome, .. } = net
    rollouts = "{acme.path}/rollouts"
    largest = policy_of_size(65_536)
    expect largest.size == 65_536
    spelled_out = largest.replace(",", ", ").replace("é", `\u00e9`)
    body = rollout_json([to_policy(oslo, spelled_out)])
    expect acme.admin.post(rollouts, padded(body, 1_048_577)).status() == 413
    expect acme.admin.post(rollouts, padded(body, 1_048_576)).status() == 201
    expect net.serves(oslo, 2, largest)

    for policy in [policy_of_size(65_537), policy_json(1, "{"x".repeat(65_536)}=46")] {
      refused = acme.roll_out([to_kbps(oslo, -1), to_policy(rome, policy)])
      expect refusal_in(refused) == "413 changes[1]"
    }

    others: [(Text, Text)] = [("{rollouts}/1/undo", "\{\}"), ("{oslo}/versions", policy_json(1))]
    for (path, small) in others {
      expect acme.admin.post(path, padded(small, 65_537)).status() == 413
      expect acme.admin.post(path, padded(small, 65_536)).status() == 201
    }

    expect anonymous().post("/login", padded("\{\}", 65_537)).status() == 413
  })
}

test "the health check refuses a body of over 64 KiB, and doesn't depend on the database" {
  with_server(() => {
    owner = log_in("owner")
    set_peer("sql", :down)
    for client in [anonymous(), owner] {
      for (size, status) in [(0, 200), (65_536, 200), (65_537, 413), (1_048_576, 413)] {
        expect client.call("GET", "/healthz", " ".repeat(size)).status() == status
      }
    }
  })
}

// ## What a body or a query may say

test "a whole number of up to 15 digits may end in .0" {
  with_one_site(one => {
    OneSite { acme, oslo, router, .. } = one
    published = acme.publish(oslo, policy_json(100, "voice=46.0"))
    expect published.status() == 201 and published.int_at("version") == 2
    expect router.get("/policy").body.contains(`"dscp":46}`)
    for dscp in ["46.5", "4.6e1"] {
      expect refusal_in(acme.publish(oslo, policy_json(100, "voice={dscp}")))
        == "400 markings[0].dscp"
    }

    expect refusal_in(acme.post_site("Bergen", "1.0")) == "404 copy_from"
    expect refusal_in(acme.post_site("Bergen", "999999999999999.0")) == "404 copy_from"
    expect refusal_in(acme.post_site("Bergen", "1000000000000000.0")) == "400 copy_from"
  })
}

test "a body with a field that its route doesn't take is refused, and saves nothing" {
  with_one_site(one => {
    OneSite { acme, oslo, .. } = one
    for (field, value) in [("dry_run", "true"), ("if_version", "1")] {
      body = "\{\"{field}\":{value},{policy_json(100)[1..]}"
      expect refusal_in(acme.publish(oslo, body)) == "400 unknown_name {field}"
    }

    expect refusal_in(acme.roll_out([to_kbps(oslo, 5)], json.object().put("dryrun", true)))
      == "400 unknown_name dryrun"
    misspelled = change_of(oslo).put("expedited_kbps", 5).put("ifversion", 9).finish()
    expect refusal_in(acme.roll_out([misspelled])) == "400 unknown_name changes[0].ifversion"
    expect acme.admin.get(oslo).int_at("version") == 1
    expect acme.admin.get("{acme.path}/rollouts").int_at("items.size") == 0
  })
}

test "a page has 1 to 100 items, and only starts after a real cursor" {
  with_one_site(one => {
    (admin, history) = (one.acme.admin, "{one.oslo}/versions")
    expect admin.get("{history}?limit=100").status() == 200
    for limit in [0, 101] {
      expect refusal_in(admin.get("{history}?limit={limit}")) == "400 limit"
    }

    expect admin.get("{history}?after=zz").status() == 400
  })
}

// ## A write with a query in its URL

test "a dry run in the URL is refused, and publishes nothing" {
  with_server(() => {
    staff = log_in("owner")
    acme = add_tenant(staff, "ann", 1_000_000)
    oslo = acme.add_site("Oslo")
    expect acme.publish(oslo, policy_json(100)).status() == 201
    issued = post_key(acme.admin, oslo, "edge")
    router = router_with(issued)
    poller = up_to_date(router)

    (keyed, changes) = (acme.with_key("k"), [to_policy(oslo, policy_json(200))])
    (rollouts, body) = ("{acme.path}/rollouts", rollout_json(changes))
    for query in ["dry_run=true", "dry_run", "dryrun=1", "dry_run=false"] {
      expect refusal_in(keyed.admin.post("{rollouts}?{query}", body)) == "400 unexpected_query"
    }

    expect acme.admin.get(rollouts).int_at("items.size") == 0
    expect poller.get("/policy").status() == 304
    expect keyed.roll_out(changes, as_dry_run()).status() == 200
    expect is_rollout(keyed.roll_out(changes), 1) and acme.admin.get(oslo).int_at("version") == 2

    others: [(TestClient, Str, Text, Text)] = [
      (acme.admin, "POST", "{rollouts}/1/undo", "\{\}"),
      (acme.admin, "POST", "{oslo}/versions", policy_json(300)),
      (acme.admin, "POST", "{oslo}/rollback", `{"version":1}`),
      (acme.admin, "POST", "{acme.path}/sites", named("Rome")),
      (acme.admin, "DELETE", "{oslo}/keys/{issued.text_at("id")}", ""),
      (staff, "PUT", "{acme.path}/contract", `{"contract_kbps":500}`),
      (staff, "DELETE", "/accounts/{account_id("ann")}", ""),
    ]

    for (client, method, path, sent) in others {
      expect refusal_in(client.call(method, "{path}?dry_run=true", sent)) == "400 unexpected_query"
    }

    expect router.get("/policy?x=1").int_at("version") == 2
    expect acme.admin.get(acme.path).int_at("contract_kbps") == 1_000_000
    expect listed(acme.admin, "{acme.path}/sites", "name") == ["Oslo"]
    expect acme.publish(oslo, policy_json(300)).status() == 201
    expect listed(acme.admin, "{oslo}/versions", "version") == ["3", "2", "1"]
  })
}

test "no write with a query in its URL saves anything, or uses up its key" {
  with_network(net => {
    for write in net.every_write() {
      before = saved_rows()
      for query in ["dry_run=true", "x", "after=", "&", "=", "?", "%20", "%zz"] {
        expect refusal_in(write.send(write.client, "?{query}")) == "400 unexpected_query"
      }

      expect saved_rows() == before

      // With nothing after it, a question mark is harmless.
      expect write.send(write.client, "?").status() is 200..=204
    }
  })
}
