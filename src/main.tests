// These tests run the real server beside an empty database, on a simulated network and clock.
import sql
import tasks
import time
import server/scenarios { TestClient, anonymous, set_peer, wait }
import server/test_db
import ./scenes/helpers/bodies {
  as_dry_run, id_in, named, other_policy, padded, policy_json, rollout_json, to_kbps, to_policy,
}
import ./scenes/helpers/network { Network, with_network }
import ./scenes/helpers/other_program {
  outcome_of, outcome_of_publishing, rows_in_brief, saved_rows, while_locked, while_open,
}
import ./scenes/helpers/people { accept, account_id, change_password, log_in, remove, try_join }
import ./scenes/helpers/replies {
  copied_from, has_changes, is_rollout, listed, made, origin_in, refusal_in, site_version,
}
import ./scenes/helpers/test_tenant {
  TestTenant, add_admin, add_tenant, post_key, post_tenant, router_with, set_contract, up_to_date,
}

with main

// ## Rollouts

// Returns a policy of exactly this many bytes, some of which are in two-byte characters.
fn policy_of_size(size: Int) -> Text {
  markings = List.filled_by(569, at => "{"é".repeat(45)}{at.zero_pad(3)}=1")
  short = policy_json(0, "NAME=1 {markings.join(" ")}", "all=100")
  short.replace("NAME", "x".repeat(size - short.size + 4))
}

test "a rollout's body may be 1 MiB, a policy in it 64 KiB, and any other body 64 KiB" {
  with_network(net => {
    Network { acme, oslo, rome, .. } = net
    rollouts = "{acme.path}/rollouts"
    largest = policy_of_size(65_536)
    expect largest.size == 65_536
    spelled_out = largest.replace(",", ", ").replace("é", `\u00e9`)
    body = rollout_json([to_policy(oslo, spelled_out)])
    expect acme.admin.post(rollouts, padded(body, 1_048_577)).status() == 413
    expect acme.admin.post(rollouts, padded(body, 1_048_576)).status() == 201
    expect net.serves(oslo, 2, largest)

    for policy in [policy_of_size(65_537), policy_json(1, "{"x".repeat(65_536)}=46")] {
      refused = acme.roll_out([to_kbps(oslo, -1), to_policy(rome, policy)])
      expect refusal_in(refused) == "413 changes[1]"
    }

    others: [(Text, Text)] = [("{rollouts}/1/undo", "\{\}"), ("{oslo}/versions", policy_json(1))]
    for (path, small) in others {
      expect acme.admin.post(path, padded(small, 65_537)).status() == 413
      expect acme.admin.post(path, padded(small, 65_536)).status() == 201
    }

    expect anonymous().post("/login", padded("\{\}", 65_537)).status() == 413
  })
}

// ## Copying a site

test "a site starts as a copy of another, and then each goes its own way" {
  with_server(() => {
    staff = log_in("owner")
    ann = add_tenant(staff, "ann", 10_000)
    amy = ann.by(add_admin(staff, ann.path, "amy")).with_key("k")
    (oslo, lima, sites) = (ann.add_site("Oslo"), ann.add_site("Lima"), "{ann.path}/sites")
    for policy in [other_policy(100), policy_json(600)] { _ = ann.publish(oslo, policy) }
    at_oslo = up_to_date(ann.add_router(oslo))

    // A copy has the current policy, but no keys and no history.
    first = amy.copy_site("Bergen", oslo)
    bergen = ann.added(first, 1, 600)
    (history, from_oslo) =
      (ann.admin.get("{bergen}/versions"), "copied_from {copied_from(oslo, 2)}")
    expect ann.admin.get("{bergen}/keys").int_at("items.size") == 0
    expect history.int_at("items.size") == 1 and origin_in(history.json_at("items.0")) == from_oslo
    expect history.text_at("items.0.published_by") == account_id("amy")
    expect ann.has_version(bergen, 1, policy_json(600), from_oslo)
    router = ann.add_router(bergen)
    expect router.get("/policy").body
      == site_version(bergen, 1).raw("policy", policy_json(600)).finish()
    expect at_oslo.get("/policy").status() == 304

    // A change to the original reaches neither the copy nor a repeat of its request.
    at_bergen = up_to_date(router)
    expect ann.publish(oslo, other_policy(50)).status() == 201
      and at_bergen.get("/policy").status() == 304
    restart()
    repeat = amy.copy_site("Bergen", oslo)
    expect repeat.status() == 201 and repeat.body == first.body
    expect ann.admin.get(sites).int_at("items.size") == 3

    // Only version 1 says that it was copied, even once it's restored.
    expect origin_in(ann.publish(bergen, other_policy(20)).body) == ""
    expect origin_in(ann.roll_back(bergen, 1).body) == "restored_from 1"
    expect ann.has_version(bergen, 3, policy_json(600), "restored_from 1")
    expect ann.has_version(bergen, 1, policy_json(600), from_oslo)
    expect ann.admin.get(oslo).int_at("version") == 3 and ann.has_version(oslo, 3, other_policy(50))

    // A copy of what a rollout made is no part of that rollout.
    expect has_changes(ann.roll_out([to_kbps(bergen, 300)]), 350, [made(bergen, 4, 300)])
    bodo = ann.added(ann.copy_site("Bodo", bergen), 1, 300)
    expect ann.has_version(bodo, 1, policy_json(300), "copied_from {copied_from(bergen, 4)}")
    expect ann.undo(1).status() == 201
    expect ann.has_version(bergen, 5, policy_json(600), "restored_from 3, rollout 2")
    expect ann.add_router(bodo).get("/policy").json_at("policy") == policy_json(300)

    // The name is checked before the site to copy.
    expect refusal_in(ann.copy_site("Rome", lima)) == "409 no_policy copy_from"
    expect refusal_in(ann.post_site("Rome", "0")) == "404 copy_from"
    expect refusal_in(ann.post_site("Rome", `"Oslo"`)) == "400 copy_from"
    expect refusal_in(ann.copy_site("Bergen", oslo)) == "409 name_taken"
    expect refusal_in(ann.post_site("Bergen", "0")) == "409 name_taken"
    expect ann.admin.get(sites).int_at("items.size") == 4

    rome = ann.added(ann.post_site("Rome", "null"), 0, 0)
    expect ann.admin.get("{rome}/versions").int_at("items.size") == 0
  })
}

test "a copy has to fit the contract, and one that's refused uses up no name and no key" {
  with_network(net => {
    Network { staff, acme, oslo, rome, .. } = net
    expect set_contract(staff, acme, 1399).status() == 204
    (before, keyed) = (net.state(), acme.with_key("k"))
    expect refusal_in(keyed.copy_site("Bergen", rome)) == "409 over_contract"
    expect refusal_in(keyed.copy_site("Oslo", rome)) == "409 name_taken"
    expect net.state() == before

    expect set_contract(staff, acme, 1400).status() == 204
    _ = acme.added(keyed.copy_site("Bergen", rome), 1, 400)
    expect refusal_in(keyed.copy_site("Bergen", oslo)) == "409 key_reused"
    expect acme.admin.get(acme.path).int_at("reserved_kbps") == 1400
  })
}

test "only the id of one of the tenant's own sites can be copied" {
  with_network(net => {
    Network { staff, acme, oslo, .. } = net
    bolt = add_tenant(staff, "bolt", 1)
    others = [bolt.set_up_site("Bonn", 0).0, bolt.add_site("Kiel")].map(site => "{id_in(site)}")
    before = net.state()
    for id in others + ["-1", "{Int.max_value()}"] {
      refused = acme.post_site("Bergen", id)
      expect refused.status() == 404 and refused.body == acme.post_site("Bergen", "0").body
    }

    for malformed in ["1.5", "true", "[1]", "\{\}", "\"{id_in(oslo)}\"", "9223372036854775808"] {
      expect refusal_in(acme.post_site("Oslo", malformed)) == "400 copy_from"
    }

    expect net.state() == before
  })
}

test "whatever fails, a copy is added with its policy or not at all, and a retry adds nothing" {
  set_time_limit(10m)
  with_network(net => {
    expect set_contract(net.staff, net.acme, 2000).status() == 204
    (before, keyed) = (rows_in_brief(), net.acme.with_key("k"))
    after = "1:600:1 1:400:1 0:0:0 1:400:1, 0"

    reply = simulate(() => keyed.copy_site("Bergen", net.rome))
    left = rows_in_brief()
    expect left == after or (left == before and reply.end is not :status(201))
    _ = net.acme.added(keyed.copy_site("Bergen", net.rome), 1, 400)
    expect rows_in_brief() == after
  })
}

test "copies that race for the last of the contract, or for one name, add only one site" {
  has_one_name = each(false, true)
  with_network(net => {
    Network { staff, acme, rome, .. } = net
    expect set_contract(staff, acme, if has_one_name { 9000 } else { 1799 }).status() == 204
    outcomes = tasks.map_index(4, at => {
      refusal_in(acme.copy_site(if has_one_name { "Bergen" } else { "Bergen {at}" }, rome))
    })

    refusal = if has_one_name { "409 name_taken" } else { "409 over_contract" }
    expect outcomes.sorted() == ["201", refusal, refusal, refusal]
    expect rows_in_brief() == "1:600:1 1:400:1 0:0:0 1:400:1, 0"
  })
}

test "a copy that waits for a change to its original takes the new policy" {
  with_network(net => {
    Network { acme, oslo, .. } = net
    while_locked("Oslo", 10s, () => {
      (_, reply) = tasks.all(
        () => acme.publish(oslo, other_policy(50)),
        () => {
          wait(1s)
          acme.copy_site("Bergen", oslo)
        },
      )

      bergen = acme.added(reply, 1, 50)
      expect acme.has_version(bergen, 1, other_policy(50), "copied_from {copied_from(oslo, 2)}")
    })
  })
}

// ## Writes that don't come from the server

test "the database itself keeps the contract and the history" {
  with_server(() => {
    acme = add_tenant(log_in("owner"), "acme", 500)
    oslo = acme.add_site("oslo")
    for kbps in [100, 200] { _ = acme.publish(oslo, policy_json(kbps)) }

    writes: [(Sql, Str)] = [
      ("update tenant set contract_kbps = 199", "within_contract"),
      ("update site set expedited_kbps = 0", "site_matches_policy"),
      ("update site set version = 3", "site_matches_policy"),
      ("update site set version = 1, expedited_kbps = 100", "site_version_never_falls"),
      ("update policy_version set published_by = 'nobody'", "version_never_changes"),
      ("delete from policy_version where version = 1", "version_is_kept"),
      (
        """
          insert into policy_version (tenant_id, site_id, version, policy, published_by)
          select tenant_id, site_id, 3, policy, published_by from policy_version where version = 1
          """,
        "new_version_is_current",
      ),
      ("update tenant set contract_kbps = 200", "saved"),
    ]

    for (statement, expected) in writes { expect outcome_of(statement).contains(expected) }
  })
}

// A site with no version has no row that refers to it, but it may have keys.
test "the database itself keeps a site with its tenant, and under its id" {
  with_server(() => {
    staff = log_in("owner")
    _ = add_tenant(staff, "acme", 500).add_site("oslo")
    _ = post_tenant(staff, "bolt", 500)

    writes: [(Sql, Str)] = [
      (
        "update site set tenant_id = (select id from tenant where name = 'bolt')",
        "site_never_moves",
      ),
      ("update site set id = id + 1", "site_never_moves"),
      ("delete from site", "site_is_kept"),
      ("update site set name = 'rome'", "saved"),
    ]

    for (statement, expected) in writes { expect outcome_of(statement).contains(expected) }
  })
}

// The code comes second, so that a check of the first marking alone would miss it.
fn policy_with_code(code: Str) -> Text { policy_json(0, "a=1 b={code}") }

test "the database itself refuses a code that isn't 0 to 63" {
  with_server(() => {
    _ = add_tenant(log_in("owner"), "acme", 500).add_site("oslo")
    unmarked = policy_json(0, markings: "")
    expect outcome_of_publishing("oslo", unmarked) == "saved"
    for code in 0..=63 {
      expect outcome_of_publishing("oslo", policy_with_code("{code}")) == "saved"
    }

    codes = ["-1", "64", "70", "100", "146", "46.5", "46.0", `"46"`, "[46]", "null", "1e30"]
    shapes = [`[{"class":"a"}]`, "[46]", `{"class":"a","dscp":46}`, "null"]
    flawed =
      codes.map(code => policy_with_code(code)) + shapes.map(shape => unmarked.replace("[]", shape))
    for policy in flawed + [unmarked.replace("markings", "marks")] {
      expect outcome_of_publishing("oslo", policy).contains("codes_in_range")
    }
  })
}

fn policy_with_weights(weights: Str) -> Text {
  policy_json(0, queues: weights.words().map(weight => "q={weight}").join(" "))
}

test "the database itself refuses weights that don't sum to 100" {
  with_server(() => {
    _ = add_tenant(log_in("owner"), "acme", 500).add_site("oslo")
    for weights in ["100", "50 50", "0 1 99"] {
      expect outcome_of_publishing("oslo", policy_with_weights(weights)) == "saved"
    }

    lists = ["", "50 49", "50 51", "101 -1", "100 -1", "49.5 50.5", `"100"`, "100 null", "1e30"]
    shapes = [`[{"name":"a","weight":100},{"name":"b"}]`, "[100]", `{"weight":100}`, "null"]
    flawed = lists.map(list => policy_with_weights(list))
      + shapes.map(shape => policy_json(0, queues: "").replace("[]", shape))
    for policy in flawed + [policy_json(0).replace("queues", "lanes")] {
      expect outcome_of_publishing("oslo", policy).contains("weights_sum_to_100")
    }
  })
}

test "the database itself refuses a rollback that isn't the earlier version's content" {
  with_server(() => {
    acme = add_tenant(log_in("owner"), "acme", 500)
    (oslo, rome) = (acme.add_site("oslo"), acme.add_site("rome"))
    (first, second, romes) =
      (policy_json(1, "voice=10 bulk=0"), policy_json(1, "voice=20 bulk=0"), policy_json(1))
    for (site, body) in [(oslo, first), (oslo, second), (rome, romes)] {
      expect acme.publish(site, body).status() == 201
    }

    // The new version would be 3, so that one names itself.
    for (policy, version) in [(second, 1), (romes, 1), (first, 0), (first, 3), (first, 4)] {
      expect outcome_of_publishing("oslo", policy, version).contains("rollback_restores_content")
    }

    expect outcome_of_publishing("oslo", first, restored_from: 1) == "saved"
  })
}

test "the database itself refuses a copy that isn't the policy which it names" {
  with_network(net => {
    Network { staff, acme, oslo, lima, .. } = net
    bolt = add_tenant(staff, "bolt", 1)
    (bonn, policy) = (bolt.add_site("Bonn"), policy_json(0))
    expect acme.publish(oslo, policy).status() == 201 and bolt.publish(bonn, policy).status() == 201

    reordered = policy_json(0, "bulk=0 voice=46")
    flawed: [(Str, Text, Text)] = [
      ("Lima", policy_json(1), copied_from(oslo, 2)),
      ("Lima", reordered, copied_from(oslo, 2)),
      ("Lima", policy, copied_from(oslo, 1)),
      ("Lima", policy, copied_from(oslo, 3)),
      ("Lima", policy, copied_from(bonn, 1)),
      ("Lima", policy, copied_from(lima, 1)),
      ("Lima", policy, "\{\}"),
      ("Rome", policy, copied_from(oslo, 2)),
    ]

    for (name, content, original) in flawed {
      expect outcome_of_publishing(name, content, original: original)
        .contains("copy_matches_original")
    }

    expect outcome_of_publishing("Lima", policy, original: copied_from(oslo, 2)) == "saved"
  })
}

// Adds a rollout as another program might, which restores version 1 at Oslo alone.
fn outcome_of_rollout(number: Int, site_count: Int = 1, undoes: Int? = none) -> Text {
  outcome_of("""
    with raised as (
      update site set version = version + 1, expedited_kbps = 600 where name = 'Oslo' returning *),
    added as (
      insert into rollout (tenant_id, number, undoes, site_count, reserved_kbps, published_by)
      select tenant_id, {number}, {undoes}, {site_count}, 1000, 'psql' from raised
      on conflict do nothing)
    insert into policy_version
      (tenant_id, site_id, version, policy, restored_from, rollout, rollout_place, published_by)
    select v.tenant_id, v.site_id, raised.version, v.policy, 1, {number}, {site_count - 1}, 'psql'
    from raised join policy_version v on v.site_id = raised.id and v.version = 1
    """)
}

test "the database itself keeps rollouts whole and in order, and an undo away from later work" {
  with_network(net => {
    expect net.acme.roll_out([to_kbps(net.oslo, 1)]).status() == 201
    expect outcome_of("update rollout set comment = 'x'").contains("rollout_never_changes")
    expect outcome_of("delete from rollout").contains("policy_version_tenant_id_rollout_fkey")
    expect outcome_of_rollout(3).contains("rollouts_have_no_gaps")
    expect outcome_of_rollout(2, site_count: 2).contains("rollout_is_whole")
    expect outcome_of_rollout(1, site_count: 2).contains("version_has_a_place")
    expect outcome_of_rollout(2, undoes: 1) == "saved"
    expect outcome_of_rollout(3, undoes: 1).contains("undo_replaces_only_its_own")
    expect outcome_of_rollout(3, undoes: 2).contains("undo_replaces_only_its_own")
  })
}

// ## Fetching

test "the health check refuses a body of over 64 KiB, and doesn't depend on the database" {
  with_server(() => {
    owner = log_in("owner")
    set_peer("sql", :down)
    for client in [anonymous(), owner] {
      for (size, status) in [(0, 200), (65_536, 200), (65_537, 413), (1_048_576, 413)] {
        expect client.call("GET", "/healthz", " ".repeat(size)).status() == status
      }
    }
  })
}

// ## A write with a query in its URL

test "a dry run in the URL is refused, and publishes nothing" {
  with_server(() => {
    staff = log_in("owner")
    acme = add_tenant(staff, "ann", 1_000_000)
    oslo = acme.add_site("Oslo")
    expect acme.publish(oslo, policy_json(100)).status() == 201
    issued = post_key(acme.admin, oslo, "edge")
    router = router_with(issued)
    poller = up_to_date(router)

    (keyed, changes) = (acme.with_key("k"), [to_policy(oslo, policy_json(200))])
    (rollouts, body) = ("{acme.path}/rollouts", rollout_json(changes))
    for query in ["dry_run=true", "dry_run", "dryrun=1", "dry_run=false"] {
      expect refusal_in(keyed.admin.post("{rollouts}?{query}", body)) == "400 unexpected_query"
    }

    expect acme.admin.get(rollouts).int_at("items.size") == 0
    expect poller.get("/policy").status() == 304
    expect keyed.roll_out(changes, as_dry_run()).status() == 200
    expect is_rollout(keyed.roll_out(changes), 1) and acme.admin.get(oslo).int_at("version") == 2

    others: [(TestClient, Str, Text, Text)] = [
      (acme.admin, "POST", "{rollouts}/1/undo", "\{\}"),
      (acme.admin, "POST", "{oslo}/versions", policy_json(300)),
      (acme.admin, "POST", "{oslo}/rollback", `{"version":1}`),
      (acme.admin, "POST", "{acme.path}/sites", named("Rome")),
      (acme.admin, "DELETE", "{oslo}/keys/{issued.text_at("id")}", ""),
      (staff, "PUT", "{acme.path}/contract", `{"contract_kbps":500}`),
      (staff, "DELETE", "/accounts/{account_id("ann")}", ""),
    ]

    for (client, method, path, sent) in others {
      expect refusal_in(client.call(method, "{path}?dry_run=true", sent)) == "400 unexpected_query"
    }

    expect router.get("/policy?x=1").int_at("version") == 2
    expect acme.admin.get(acme.path).int_at("contract_kbps") == 1_000_000
    expect listed(acme.admin, "{acme.path}/sites", "name") == ["Oslo"]
    expect acme.publish(oslo, policy_json(300)).status() == 201
    expect listed(acme.admin, "{oslo}/versions", "version") == ["3", "2", "1"]
  })
}

test "no write with a query in its URL saves anything, or uses up its key" {
  with_network(net => {
    for write in net.every_write() {
      before = saved_rows()
      for query in ["dry_run=true", "x", "after=", "&", "=", "?", "%20", "%zz"] {
        expect refusal_in(write.send(write.client, "?{query}")) == "400 unexpected_query"
      }

      expect saved_rows() == before

      // With nothing after it, a question mark is harmless.
      expect write.send(write.client, "?").status() is 200..=204
    }
  })
}

// ## A tenant whose writes are held up

test "a tenant can revoke a key while another's publishes wait for a lock" {
  with_server(() => {
    staff = log_in("owner")
    (acme, bolt) = (add_tenant(staff, "acme", 500), add_tenant(staff, "bolt", 500))
    (oslo, bonn) = (acme.add_site("oslo"), bolt.add_site("bonn"))
    key = "{bonn}/keys/{post_key(bolt.admin, bonn, "edge").text_at("id")}"
    while_locked("oslo", 20s, () => {
      (statuses, revoked) = tasks.all(
        () => tasks.map_index(20, _ => acme.publish(oslo, policy_json(1)).status()),
        () => {
          wait(1s)
          bolt.admin.with_timeout(2s).delete(key)
        },
      )

      expect revoked.end is :status(204)
      expect statuses == List.filled(20, 201)
    })
  })
}

type Write =
  | add_site
  | publish
  | roll_back
  | roll_out
  | undo
  | add_key
  | revoke_key
  | set_contract
  | invite

// Each of these writes has more callers and more requests than the server has connections.
test "whichever of a tenant's writes are held up, they wait, and nobody else does" {
  set_time_limit(2m)
  with_server(() => {
    staff = log_in("owner")
    (acme, bolt) = (add_tenant(staff, "acme", 500), add_tenant(staff, "bolt", 500))
    (oslo, router) = acme.set_up_site("oslo", 1)
    admins = List.filled_by(16, at => add_admin(staff, acme.path, "admin{at}"))
    keys = admins.map(admin => post_key(admin, oslo, "edge").text_at("id"))
    spares = List.filled_by(16, at => acme.add_site("spare{at}"))
    for spare in spares { _ = acme.publish(spare, policy_json(0)) }

    for write in Write.all {
      while_locked("oslo", 20s, () => {
        _ = tasks.all(
          () => { expect acme.publish(oslo, policy_json(1)).status() == 201 },
          () => {
            wait(1s)
            statuses = tasks.map_index(16, at => {
              tenant = acme.by(admins[at])
              reply = match write {
                :add_site => tenant.admin.post("{acme.path}/sites", named("site{at}"))
                :publish => tenant.publish(oslo, policy_json(at))
                :roll_back => tenant.roll_back(oslo, 1)
                :roll_out => tenant.roll_out([to_kbps(spares[at], 1)])
                :undo => tenant.undo(at + 1)
                :add_key => post_key(tenant.admin, oslo, "spare")
                :revoke_key => tenant.admin.delete("{oslo}/keys/{keys[at]}")
                :set_contract => set_contract(staff, acme, 500 + at)
                :invite => staff.post("{acme.path}/admins", named("guest{at}"))
              }

              reply.status()
            })

            done = if write is :revoke_key | :set_contract { 204 } else { 201 }
            expect statuses == List.filled(16, done)
          },
          () => {
            wait(5s)
            began = Clock.monotonic()
            expect bolt.set_up_site("for {write}", 1).1.get("/policy").status() == 200
            expect set_contract(staff, bolt, 500).status() == 204
            expect bolt.admin.post("{oslo}/versions", policy_json(1)).status() == 404
            expect [router, anonymous()].all(
              client => set_contract(client, acme, 1).status() == 401
            )
            expect acme.admin.get(oslo).status() == 200 and router.get("/policy").status() == 200
            expect Clock.monotonic() - began < 2s
          },
        )
      })
    }
  })
}

// Calls `late` once more of the tenant's publishes are waiting than can reach the database.
fn behind_a_backlog(tenant: TestTenant, site: Str, late: concurrent fn()) {
  _ = tasks.all(
    () => tasks.map_index(4, _ => tenant.publish(site, policy_json(1))),
    () => {
      wait(1s)
      late()
    },
  )
}

test "a rollout or an undo may take longer than other requests" {
  with_network(net => {
    patient = net.acme.by(net.acme.admin.with_timeout(2m))
    while_locked("Oslo", 90s, () => {
      expect is_rollout(patient.roll_out([to_kbps(net.oslo, 1)]), 1)
    })

    while_locked("Oslo", 90s, () => { expect is_rollout(patient.undo(1), 2) })
  })
}

test "a write that gets no turn is refused as busy, and isn't done later" {
  with_server(() => {
    acme = add_tenant(log_in("owner"), "acme", 500)
    (oslo, rome) = (acme.add_site("oslo"), acme.add_site("rome"))
    while_locked("oslo", 29s, () => behind_a_backlog(acme, oslo, () => {
      // One that's too large doesn't wait to be told so.
      expect acme.publish(rome, padded(policy_json(1), 65_537)).status() == 413
      refused = acme.publish(rome, policy_json(1))
      expect refusal_in(refused) == "503 busy"
      expect refused.header("retry-after") != ""
    }))

    expect acme.publish(rome, policy_json(1)).int_at("version") == 1
  })
}

test "a rollout waits in the same line as other writes, unless it's too large" {
  with_network(net => {
    Network { acme, oslo, rome, .. } = net
    body = rollout_json([to_kbps(rome, 1)])
    rollouts = "{acme.path}/rollouts"
    while_locked("Oslo", 29s, () => behind_a_backlog(acme, oslo, () => {
      expect acme.admin.post(rollouts, padded(body, 1_048_577)).status() == 413
      expect refusal_in(acme.admin.post(rollouts, padded(body, each(1_000, 100_000)))) == "503 busy"
    }))

    expect is_rollout(acme.admin.post(rollouts, body), 1)
  })
}

test "an admin who is removed while their write waits for a turn changes nothing" {
  is_a_rollout = each(false, true)
  with_server(() => {
    staff = log_in("owner")
    acme = add_tenant(staff, "acme", 500)
    (oslo, rome) = (acme.add_site("oslo"), acme.add_site("rome"))
    invitation = staff.post("{acme.path}/admins", named("cy"))
    leaver = acme.by(accept(invitation))
    while_locked("oslo", 20s, () => behind_a_backlog(acme, oslo, () => {
      _ = tasks.all(
        () => {
          reply = if is_a_rollout {
            leaver.roll_out([to_policy(rome, policy_json(1))])
          } else {
            leaver.publish(rome, policy_json(1))
          }

          expect reply.status() == 401
        },
        () => {
          wait(1s)
          expect staff.delete("/accounts/{invitation.text_at("id")}").status() == 204
        },
      )
    }))

    expect acme.admin.get(rome).int_at("version") == 0
  })
}

// The two inviters, Sam and the owner, each let in one of Acme's admins and one of Bolt's.
test "whoever has no write waiting can leave during a rollout, and neither they nor others wait" {
  with_server(() => {
    owner = log_in("owner")
    sam = accept(owner.post("/staff", named("sam")))
    (acme, bolt) = (add_tenant(sam, "acme", 500), add_tenant(owner, "bolt", 500))
    (oslo, bonn) = (acme.set_up_site("oslo", 1).0, bolt.add_site("bonn"))
    writers = [acme, acme.by(add_admin(owner, acme.path, "ann"))]
    others = [bolt, bolt.by(add_admin(sam, bolt.path, "bob"))]
    for (name, tenant) in [("cy", acme), ("dee", bolt)] { _ = add_admin(sam, tenant.path, name) }
    invitation = sam.post("{acme.path}/admins", named("eve"))
    restart_with_owner("olga")
    olga = log_in("olga")

    while_locked("oslo", 25s, () => {
      _ = tasks.all(
        () => tasks.map(writers, writer => {
          expect writer.roll_out([to_kbps(oslo, 2)]).status() == 201
        }),
        () => {
          wait(1s)
          expect try_join(invitation.text_at("code"), password_of("eve")).status() == 204
          for name in ["cy", "dee", "eve", "sam", "owner"] {
            began = Clock.monotonic()
            expect log_in(name).post("/logout", "").status() == 204
            expect change_password(log_in(name), "one that's new").status() == 200
            expect remove(olga, name).status() == 204
            for other in others { expect other.publish(bonn, policy_json(1)).status() == 201 }
            expect Clock.monotonic() - began < 2s
          }
        },
      )
    })
  })
}

test "a logout that gives up on waiting for a rollout leaves the session alone" {
  with_network(net => {
    Network { staff, acme, oslo, .. } = net
    ann = acme.admin.with_timeout(2m)
    while_locked("Oslo", 60s, () => {
      _ = tasks.map_index(4, at => {
        wait(1s * at)
        match at {
          0 => expect is_rollout(acme.by(ann).roll_out([to_kbps(oslo, 1)]), 1)
          1 => _ = set_contract(staff.with_timeout(2m), acme, 2000)
          2 => expect staff.with_timeout(1s).post("/logout", "").status() == 503
          else => expect ann.post("/logout", "").status() == 503
        }
      })
    })

    for client in [ann, staff] {
      expect client.post("/logout", "").status() == 204 and client.get(acme.path).status() == 401
    }
  })
}

test "a publish whose client hangs up while it waits isn't saved, and its retry is saved once" {
  is_next_in_line = each(false, true)
  with_network(net => {
    Network { acme, oslo, rome, lima, .. } = net
    keyed = acme.with_key("k")
    while_locked("Oslo", 20s, () => {
      _ = tasks.map_index(3, at => {
        wait(1s * at)
        match at {
          0 => expect is_rollout(acme.roll_out([to_kbps(oslo, 2)]), 1)
          1 => if not is_next_in_line { expect acme.publish(rome, policy_json(1)).status() == 201 }
          else => expect keyed.admin.with_timeout(5s).post("{lima}/versions", policy_json(111)).end
            is not :status(_)
        }
      })
    })

    expect acme.publish(lima, policy_json(222)).int_at("version") == 1
    retried = keyed.publish(lima, policy_json(111))
    expect retried.status() == 201 and retried.int_at("version") == 2
    expect keyed.publish(lima, policy_json(111)).body == retried.body
      and net.serves(lima, 2, policy_json(111))
  })
}

// These don't wait for any tenant's writes.
const prompt_writes: [Str] = ["POST /tenants", "POST /staff", "POST /join", "POST /login"]

// It waits either in the database or in the server, behind dry runs, which save nothing themselves.
test "no write whose client hangs up while it waits saves anything, or uses up its key" {
  writes_ahead = each(1, 3)
  with_network(net => {
    for write in net.every_write() {
      if not prompt_writes.has(write.route) {
        acme = net.acme.by(log_in("ann"))
        before = saved_rows()
        while_locked("Oslo", 10s, () => {
          _ = tasks.all(
            () => tasks.map_index(writes_ahead, _ => {
              expect acme.roll_out([to_kbps(net.oslo, 0)], as_dry_run()).status() == 200
            }),
            () => {
              wait(1s)
              expect write.send(write.client.with_timeout(5s)).end is not :status(_)
            },
          )
        })

        wait(5s)
        expect saved_rows() == before
      }

      expect write.send(write.client).status() is 200..=204
    }
  })
}

// Another program changes each of Bolt's tables in every way that the server does. It then has
// Postgres check the rules, which takes their locks as a commit does.
test "while one tenant's changes are being committed, none of another's writes waits" {
  with_network(net => {
    bolt = add_tenant(net.staff, "bolt", 1000)
    bonn = bolt.set_up_site("Bonn", 0).0
    expect is_rollout(bolt.roll_out([to_kbps(bonn, 0)]), 1)
    expect net.acme.publish(net.lima, policy_json(0)).status() == 201
    writes = net.every_write()
    committing: List<Sql> = [
      "update tenant set contract_kbps = 999 where name = 'bolt'",
      "update site set version = 3 where name = 'Bonn'",
      """
        insert into site (id, tenant_id, name, version, expedited_kbps)
        select 1, tenant_id, 'Kiel', 1, 0 from site where name = 'Bonn'
        """,
      """
        insert into rollout (tenant_id, number, undoes, site_count, reserved_kbps, published_by)
        select tenant_id, 2, 1, 1, 0, 'psql' from site where name = 'Bonn'
        """,
      """
        insert into policy_version
          (tenant_id, site_id, version, policy, restored_from, rollout, rollout_place, published_by)
        select tenant_id, site_id, 3, policy, 1, 2, 0, 'psql'
        from policy_version where site_id = {id_in(bonn)} and version = 1
        """,
      """
        insert into policy_version (tenant_id, site_id, version, policy, copied_from, published_by)
        select tenant_id, 1, 1, policy, {copied_from(bonn, 1)}::text::jsonb, 'psql'
        from policy_version where site_id = {id_in(bonn)} and version = 1
        """,
      "set constraints all immediate",
    ]

    while_open(committing, 20s, () => {
      hasty = net.acme.by(net.acme.admin.with_timeout(1s))
      expect hasty.copy_site("Quito", net.lima).end is :status(201)
      for write in writes {
        expect write.send(write.client.with_timeout(1s)).end is :status(200..=204)
      }
    })
  })
}

test "a version or a site that had to wait is dated by when it was saved" {
  with_server(() => {
    acme = add_tenant(log_in("owner"), "acme", 500)
    oslo = acme.add_site("oslo")
    freed_at = Clock.now() + 20s
    while_locked("oslo", 20s, () => {
      _ = tasks.all(
        () => acme.publish(oslo, policy_json(1)),
        () => {
          wait(1s)
          acme.add_site("rome")
        },
      )
    })

    published_at = acme.admin.get("{oslo}/versions/1").text_at("published_at")
    expect time.parse(published_at) is some(moment) and moment >= freed_at
    expect test_db.rows("select name from site where created_at >= {freed_at}") == [["rome"]]
  })
}

test "slow uploads don't hold up a tenant's other writes" {
  with_server(() => {
    acme = add_tenant(log_in("owner"), "acme", 500)
    oslo = acme.add_site("oslo")
    slow = acme.by(acme.admin.with_slow_body(20s))
    behind_a_backlog(slow, oslo, () => {
      expect acme.publish(oslo, policy_json(1)).int_at("version") == 1
    })
  })
}

test "slow uploads of rollouts don't hold up a tenant's other writes" {
  with_server(() => {
    acme = add_tenant(log_in("owner"), "acme", 500)
    oslo = acme.add_site("oslo")
    body = rollout_json([to_policy(oslo, policy_json(1))])
    (slow, sent) = (acme.admin.with_slow_body(20s), padded(body, each(1_000, 100_000)))
    (statuses, version) = tasks.all(
      () => tasks.map_index(4, _ => slow.post("{acme.path}/rollouts", sent).status()),
      () => {
        wait(1s)
        acme.publish(oslo, policy_json(1)).int_at("version")
      },
    )

    expect version == 1 and statuses == List.filled(4, 201)
  })
}
