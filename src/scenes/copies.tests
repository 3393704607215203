// Starting a site as a copy of another.
import tasks
import server/scenarios { wait }
import /src/main { restart, with_server }
import ./helpers/bodies { id_in, other_policy, policy_json, to_kbps }
import ./helpers/network { Network, with_network }
import ./helpers/other_program { rows_in_brief, while_locked }
import ./helpers/people { account_id, log_in }
import ./helpers/replies { copied_from, has_changes, made, origin_in, refusal_in, site_version }
import ./helpers/test_tenant { add_admin, add_tenant, set_contract, up_to_date }

with main

test "a site starts as a copy of another, and then each goes its own way" {
  with_server(() => {
    staff = log_in("owner")
    ann = add_tenant(staff, "ann", 10_000)
    amy = ann.by(add_admin(staff, ann.path, "amy")).with_key("k")
    (oslo, lima, sites) = (ann.add_site("Oslo"), ann.add_site("Lima"), "{ann.path}/sites")
    for policy in [other_policy(100), policy_json(600)] { _ = ann.publish(oslo, policy) }
    at_oslo = up_to_date(ann.add_router(oslo))

    // A copy has the current policy, but no keys and no history.
    first = amy.copy_site("Bergen", oslo)
    bergen = ann.added(first, 1, 600)
    (history, from_oslo) =
      (ann.admin.get("{bergen}/versions"), "copied_from {copied_from(oslo, 2)}")
    expect ann.admin.get("{bergen}/keys").int_at("items.size") == 0
    expect history.int_at("items.size") == 1 and origin_in(history.json_at("items.0")) == from_oslo
    expect history.text_at("items.0.published_by") == account_id("amy")
    expect ann.has_version(bergen, 1, policy_json(600), from_oslo)
    router = ann.add_router(bergen)
    expect router.get("/policy").body
      == site_version(bergen, 1).raw("policy", policy_json(600)).finish()
    expect at_oslo.get("/policy").status() == 304

    // A change to the original reaches neither the copy nor a repeat of its request.
    at_bergen = up_to_date(router)
    expect ann.publish(oslo, other_policy(50)).status() == 201
      and at_bergen.get("/policy").status() == 304
    restart()
    repeat = amy.copy_site("Bergen", oslo)
    expect repeat.status() == 201 and repeat.body == first.body
    expect ann.admin.get(sites).int_at("items.size") == 3

    // Only version 1 says that it was copied, even once it's restored.
    expect origin_in(ann.publish(bergen, other_policy(20)).body) == ""
    expect origin_in(ann.roll_back(bergen, 1).body) == "restored_from 1"
    expect ann.has_version(bergen, 3, policy_json(600), "restored_from 1")
    expect ann.has_version(bergen, 1, policy_json(600), from_oslo)
    expect ann.admin.get(oslo).int_at("version") == 3 and ann.has_version(oslo, 3, other_policy(50))

    // A copy of what a rollout made is no part of that rollout.
    expect has_changes(ann.roll_out([to_kbps(bergen, 300)]), 350, [made(bergen, 4, 300)])
    bodo = ann.added(ann.copy_site("Bodo", bergen), 1, 300)
    expect ann.has_version(bodo, 1, policy_json(300), "copied_from {copied_from(bergen, 4)}")
    expect ann.undo(1).status() == 201
    expect ann.has_version(bergen, 5, policy_json(600), "restored_from 3, rollout 2")
    expect ann.add_router(bodo).get("/policy").json_at("policy") == policy_json(300)

    // The name is checked before the site to copy.
    expect refusal_in(ann.copy_site("Rome", lima)) == "409 no_policy copy_from"
    expect refusal_in(ann.post_site("Rome", "0")) == "404 copy_from"
    expect refusal_in(ann.post_site("Rome", `"Oslo"`)) == "400 copy_from"
    expect refusal_in(ann.copy_site("Bergen", oslo)) == "409 name_taken"
    expect refusal_in(ann.post_site("Bergen", "0")) == "409 name_taken"
    expect ann.admin.get(sites).int_at("items.size") == 4

    rome = ann.added(ann.post_site("Rome", "null"), 0, 0)
    expect ann.admin.get("{rome}/versions").int_at("items.size") == 0
  })
}

test "a copy has to fit the contract, and one that's refused uses up no name and no key" {
  with_network(net => {
    Network { staff, acme, oslo, rome, .. } = net
    expect set_contract(staff, acme, 1399).status() == 204
    (before, keyed) = (net.state(), acme.with_key("k"))
    expect refusal_in(keyed.copy_site("Bergen", rome)) == "409 over_contract"
    expect refusal_in(keyed.copy_site("Oslo", rome)) == "409 name_taken"
    expect net.state() == before

    expect set_contract(staff, acme, 1400).status() == 204
    _ = acme.added(keyed.copy_site("Bergen", rome), 1, 400)
    expect refusal_in(keyed.copy_site("Bergen", oslo)) == "409 key_reused"
    expect acme.admin.get(acme.path).int_at("reserved_kbps") == 1400
  })
}

test "only the id of one of the tenant's own sites can be copied" {
  with_network(net => {
    Network { staff, acme, oslo, .. } = net
    bolt = add_tenant(staff, "bolt", 1)
    others = [bolt.set_up_site("Bonn", 0).0, bolt.add_site("Kiel")].map(site => "{id_in(site)}")
    before = net.state()
    for id in others + ["-1", "{Int.max_value()}"] {
      refused = acme.post_site("Bergen", id)
      expect refused.status() == 404 and refused.body == acme.post_site("Bergen", "0").body
    }

    for malformed in ["1.5", "true", "[1]", "\{\}", "\"{id_in(oslo)}\"", "9223372036854775808"] {
      expect refusal_in(acme.post_site("Oslo", malformed)) == "400 copy_from"
    }

    expect net.state() == before
  })
}

// ## Crashes and races

test "whatever fails, a copy is added with its policy or not at all, and a retry adds nothing" {
  set_time_limit(10m)
  with_network(net => {
    expect set_contract(net.staff, net.acme, 2000).status() == 204
    (before, keyed) = (rows_in_brief(), net.acme.with_key("k"))
    after = "1:600:1 1:400:1 0:0:0 1:400:1, 0"

    reply = simulate(() => keyed.copy_site("Bergen", net.rome))
    left = rows_in_brief()
    expect left == after or (left == before and reply.end is not :status(201))
    _ = net.acme.added(keyed.copy_site("Bergen", net.rome), 1, 400)
    expect rows_in_brief() == after
  })
}

test "copies that race for the last of the contract, or for one name, add only one site" {
  has_one_name = each(false, true)
  with_network(net => {
    Network { staff, acme, rome, .. } = net
    expect set_contract(staff, acme, if has_one_name { 9000 } else { 1799 }).status() == 204
    outcomes = tasks.map_index(4, at => {
      refusal_in(acme.copy_site(if has_one_name { "Bergen" } else { "Bergen {at}" }, rome))
    })

    refusal = if has_one_name { "409 name_taken" } else { "409 over_contract" }
    expect outcomes.sorted() == ["201", refusal, refusal, refusal]
    expect rows_in_brief() == "1:600:1 1:400:1 0:0:0 1:400:1, 0"
  })
}

test "a copy that waits for a change to its original takes the new policy" {
  with_network(net => {
    Network { acme, oslo, .. } = net
    while_locked("Oslo", 10s, () => {
      (_, reply) = tasks.all(
        () => acme.publish(oslo, other_policy(50)),
        () => {
          wait(1s)
          acme.copy_site("Bergen", oslo)
        },
      )

      bergen = acme.added(reply, 1, 50)
      expect acme.has_version(bergen, 1, other_policy(50), "copied_from {copied_from(oslo, 2)}")
    })
  })
}
