// Tenants, their admins, their contracts and their sites.
import server/scenarios { anonymous }
import /src/main { with_server }
import ./helpers/bodies { named, policy_json }
import ./helpers/network { OneSite, with_one_site }
import ./helpers/people { log_in, try_log_in }
import ./helpers/replies { listed, refusal_in }
import ./helpers/test_tenant { add_tenant, post_key, post_tenant, set_contract, unsorted_names }

with main

test "staff add a tenant, with a name of its own and a contract that's in range" {
  with_server(() => {
    expect try_log_in("owner", "a wrong password").status() == 401
    expect post_tenant(anonymous(), "acme", 500).status() == 401

    staff = log_in("owner")
    added = post_tenant(staff, "acme", 500)
    expect added.status() == 201 and added.int_at("contract_kbps") == 500
    expect refusal_in(post_tenant(staff, "acme", 1)) == "409 name_taken"
    expect post_tenant(staff, "bolt", -1).status() == 400
    expect post_tenant(staff, "bolt", 1_000_000_000_001).status() == 400
  })
}

test "staff see every tenant, and an admin only their own" {
  with_server(() => {
    staff = log_in("owner")
    (acme, bolt) = (add_tenant(staff, "acme", 500), add_tenant(staff, "bolt", 700))
    expect staff.get("/tenants").int_at("items.size") == 2
    seen = bolt.admin.get("/tenants")
    expect seen.int_at("items.size") == 1 and seen.text_at("items.0.name") == "bolt"
    expect bolt.admin.get(bolt.path).int_at("contract_kbps") == 700
    expect bolt.admin.get(acme.path).status() == 404
    expect post_tenant(bolt.admin, "cog", 1).status() == 403
    expect bolt.admin.post("{acme.path}/admins", named("spy")).status() == 403
    expect staff.post("/tenants/99/admins", named("cog")).status() == 404
  })
}

test "an admin pages through the list of admins by name, as staff do" {
  with_server(() => {
    staff = log_in("owner")
    acme = add_tenant(staff, "acme", 1)
    admins = "{acme.path}/admins"
    for name in unsorted_names { _ = staff.post(admins, named(name)) }
    for client in [staff, acme.admin] {
      expect listed(client, admins, "name") == ["a", "acme", "b", "c", "d", "e", "f", "g"]
    }

    expect acme.admin.get("{admins}?limit=3").body == staff.get("{admins}?limit=3").body
  })
}

test "only staff set a contract" {
  with_server(() => {
    staff = log_in("owner")
    (acme, bolt) = (add_tenant(staff, "acme", 500), add_tenant(staff, "bolt", 700))
    expect set_contract(acme.admin, acme, 900).status() == 403
    expect set_contract(staff, acme, -1).status() == 400
    expect set_contract(staff, acme, 600).status() == 204
    expect staff.get(acme.path).int_at("contract_kbps") == 600
    expect staff.get(bolt.path).int_at("contract_kbps") == 700
  })
}

// ## Sites

test "a tenant's sites have different names, and only its admins reach them" {
  with_server(() => {
    staff = log_in("owner")
    (acme, bolt) = (add_tenant(staff, "acme", 500), add_tenant(staff, "bolt", 700))
    (oslo, rome) = (acme.add_site("oslo"), acme.add_site("rome"))
    _ = bolt.add_site("oslo")
    expect refusal_in(acme.admin.post("{acme.path}/sites", named("oslo"))) == "409 name_taken"
    expect acme.admin.get(rome).text_at("name") == "rome"
    expect acme.admin.get(oslo).int_at("version") == 0
    expect acme.admin.get("{acme.path}/sites").int_at("items.size") == 2

    expect bolt.admin.get(oslo).status() == 404 and staff.get(oslo).status() == 404
    expect bolt.admin.get(oslo.replace(acme.path, bolt.path)).status() == 404
    expect bolt.admin.post("{acme.path}/sites", named("bonn")).status() == 404
  })
}

test "tenants and sites are listed oldest first, and their ids don't count them" {
  with_server(() => {
    staff = log_in("owner")
    tenants = unsorted_names.map(name => add_tenant(staff, name, 1))
    for name in unsorted_names { _ = tenants[0].add_site(name) }

    for (client, path) in [(staff, "/tenants"), (tenants[0].admin, "{tenants[0].path}/sites")] {
      expect listed(client, path, "name") == unsorted_names
      ids = listed(client, path, "id").filter_map(id => id.to_int())
      expect ids.size == 7 and not ids.is_sorted() and ids.all(id => 1_000_000 < id < 1 << 53)
    }
  })
}

test "names that differ in case, or in how an accent was typed, are different" {
  with_one_site(one => {
    OneSite { acme, oslo, .. } = one
    sites = "{acme.path}/sites"
    for name in ["oslo", "Z\u{fc}rich", "Zu\u{308}rich"] {
      expect acme.admin.post(sites, named(name)).status() == 201
    }

    expect refusal_in(acme.admin.post(sites, named("Oslo"))) == "409 name_taken"
    expect acme.publish(oslo, policy_json(100, "voice=46 Voice=0")).status() == 201
  })
}

test "an invisible character or an odd space doesn't make a second name" {
  with_server(() => {
    staff = log_in("owner")
    acme = add_tenant(staff, "acme", 500)
    oslo = acme.add_site("oslo")
    for unseen in ["\u{200b}", "\u{a0}"] {
      expect acme.publish(oslo, policy_json(1, "voice=46 voice{unseen}=0")).status() == 400
      expect acme.publish(oslo, policy_json(1, queues: "voice=30 voice{unseen}=70")).status() == 400
      expect acme.admin.post("{acme.path}/sites", named("oslo{unseen}")).status() == 400
      expect post_tenant(staff, "acme{unseen}", 1).status() == 400
      expect post_key(acme.admin, oslo, unseen).status() == 400
    }
  })
}
