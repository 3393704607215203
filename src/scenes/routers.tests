// Routers' keys, and the policies that they fetch.
import json
import server/scenarios { Reply, anonymous, becomes_true, set_peer }
import /src/main { with_server }
import ./helpers/bodies { policy_json }
import ./helpers/network { OneSite, with_one_site }
import ./helpers/people { log_in, remove }
import ./helpers/replies { listed, refusal_in }
import ./helpers/test_tenant {
  TestTenant, add_admin, add_tenant, holding, post_key, router_with, up_to_date,
}

with main

// ## Keys

test "an admin who gives their password gets a key, which is shown only once" {
  with_server(() => {
    acme = add_tenant(log_in("owner"), "acme", 500)
    oslo = acme.add_site("oslo")
    expect acme.admin.post("{oslo}/keys", `{"label":"edge","password":"a guess"}`).status() == 403

    issued = post_key(acme.admin, oslo, "edge")
    listed = acme.admin.get("{oslo}/keys")
    expect listed.int_at("items.size") == 1 and listed.text_at("items.0.label") == "edge"
    expect not listed.contains(issued.text_at("key"))

    expect acme.admin.delete("{oslo}/keys/{issued.text_at("id")}").status() == 204
    expect acme.admin.get("{oslo}/keys").int_at("items.size") == 0
  })
}

test "a key is listed as used once it has fetched" {
  with_one_site(one => {
    OneSite { acme, oslo, .. } = one
    issued = post_key(acme.admin, oslo, "second")
    expect not listed_key(acme, oslo, issued).contains("last_used_at")
    expect router_with(issued).get("/policy").status() == 200
    expect listed_key(acme, oslo, issued).contains("last_used_at")
  })
}

// Returns the key's item in its site's list.
fn listed_key(tenant: TestTenant, site: Str, issued: Reply) -> Text {
  keys = json.decode<List<json.RawJson>>(tenant.admin.get("{site}/keys").json_at("items"))
  keys.map(key => copy key.text()).first_where(key => key.contains(issued.text_at("id")))
    else panic("the key isn't listed")
}

test "a request for a key that's sent again makes another key" {
  with_one_site(one => {
    OneSite { acme, oslo, .. } = one
    _ = acme.add_router(oslo)
    issued = List.filled_by(2, _ => post_key(acme.with_key("k").admin, oslo, "edge"))
    expect issued[0].text_at("key") != issued[1].text_at("key")
    for reply in issued {
      expect reply.status() == 201
      expect router_with(reply).get("/policy").json_at("policy") == policy_json(100)
    }

    expect acme.admin.get("{oslo}/keys").int_at("items.size") == 4
  })
}

test "an admin can't make, list or revoke the keys of another tenant's site" {
  with_server(() => {
    staff = log_in("owner")
    (acme, bolt) = (add_tenant(staff, "acme", 500), add_tenant(staff, "bolt", 500))
    (oslo, bonn) = (acme.add_site("oslo"), bolt.add_site("bonn"))
    id = post_key(acme.admin, oslo, "edge").text_at("id")
    for site in [oslo, oslo.replace(acme.path, bolt.path)] {
      expect post_key(bolt.admin, site, "spy").status() == 404
      expect bolt.admin.get("{site}/keys").status() == 404
      expect bolt.admin.delete("{site}/keys/{id}").status() == 404
    }

    expect bolt.admin.delete("{bonn}/keys/{id}").status() == 404
    expect acme.admin.get("{oslo}/keys").int_at("items.size") == 1
  })
}

test "a dismissed admin's keys are those whose maker isn't in the list of admins" {
  with_server(() => {
    staff = log_in("owner")
    acme = add_tenant(staff, "acme", 500)
    oslo = acme.add_site("oslo")
    _ = post_key(acme.admin, oslo, "kept")
    _ = post_key(add_admin(staff, acme.path, "cy"), oslo, "left behind")
    expect remove(staff, "cy").status() == 204

    // Someone else who takes the name has another id.
    _ = add_admin(staff, acme.path, "cy")
    (admins, keys) = (listed(acme.admin, "{acme.path}/admins", "id"), acme.admin.get("{oslo}/keys"))
    expect keys.int_at("items.size") == 2
    for at in 0..2 {
      expect admins.has(keys.text_at("items.{at}.created_by"))
        == (keys.text_at("items.{at}.label") == "kept")
    }
  })
}

test "a key works for nothing but fetching, and only until it's revoked" {
  with_server(() => {
    staff = log_in("owner")
    acme = add_tenant(staff, "acme", 500)
    oslo = acme.add_site("oslo")
    _ = acme.publish(oslo, policy_json(100))
    issued = post_key(acme.admin, oslo, "edge")
    (router, spare) = (router_with(issued), acme.add_router(oslo))

    for path in [acme.path, oslo, "{oslo}/versions/1", "{oslo}/keys"] {
      expect router.get(path).status() == 401
    }

    expect router.post("{oslo}/versions", policy_json(0)).status() == 401
    expect acme.admin.get("/policy").status() == 401 and anonymous().get("/policy").status() == 401

    polling = up_to_date(router)
    _ = acme.admin.delete("{oslo}/keys/{issued.text_at("id")}")
    expect router.get("/policy").status() == 401 and polling.get("/policy").status() == 401

    // A site's routers go on working when the admin who set them up leaves.
    expect staff.delete("/accounts/{issued.text_at("created_by")}").status() == 204
    expect spare.get("/policy").status() == 200
  })
}

// ## Fetching

test "a router gets its own site's current policy, as soon as that's published" {
  with_server(() => {
    staff = log_in("owner")
    (acme, bolt) = (add_tenant(staff, "acme", 500), add_tenant(staff, "bolt", 500))
    sites = [
      (acme, acme.add_site("oslo")),
      (acme, acme.add_site("rome")),
      (bolt, bolt.add_site("bonn")),
    ]
    routers = sites.map(((tenant, site)) => tenant.add_router(site))
    for at, (tenant, site) in sites {
      expect refusal_in(routers[at].get("/policy")) == "404 no_policy"
      _ = tenant.publish(site, policy_json(at))
    }

    // The second round is answered from the cache.
    oslo_id = acme.admin.get(sites[0].1).int_at("id")
    for _ in 0..2 {
      for at, router in routers {
        expect router.get("/policy?site={oslo_id}").json_at("policy") == policy_json(at)
      }
    }

    oslo = sites[0].1
    _ = acme.publish(oslo, policy_json(90))
    expect routers[0].get("/policy").json_at("policy") == policy_json(90)
    _ = acme.roll_back(oslo, 1)
    fetched = routers[0].get("/policy")
    expect fetched.int_at("version") == 3 and fetched.json_at("policy") == policy_json(0)
  })
}

test "a router that has the current version gets 304" {
  with_server(() => {
    acme = add_tenant(log_in("owner"), "acme", 500)
    (oslo, rome) = (acme.add_site("oslo"), acme.add_site("rome"))
    _ = acme.publish(oslo, policy_json(100))
    router = acme.add_router(oslo)
    etag = router.get("/policy").header("etag")
    polling = holding(router, etag)

    _ = acme.publish(rome, policy_json(200))
    unchanged = polling.get("/policy")
    expect unchanged.status() == 304 and unchanged.header("etag") == etag and unchanged.body == ""

    // A router that's moved to another site can't mistake that site's version 1 for its own.
    expect holding(acme.add_router(rome), etag).get("/policy").status() == 200

    _ = acme.roll_back(oslo, 1)
    expect polling.get("/policy").int_at("version") == 2
  })
}

test "an ETag also gets 304 if it's weak or in a list, and so does a star" {
  with_one_site(one => {
    etag = one.router.get("/policy").header("etag")
    for held in ["W/{etag}", "\"x\", {etag}", "*"] {
      expect holding(one.router, held).get("/policy").status() == 304
    }

    fetched = holding(one.router, `"x"`).get("/policy")
    expect fetched.status() == 200 and fetched.int_at("version") == 1
  })
}

// A router might drop its key at a 401, or its policy at a 404.
test "while the database is down, a router is told to try again" {
  with_server(() => {
    (_, router) = add_tenant(log_in("owner"), "acme", 500).set_up_site("oslo", 1)
    polling = up_to_date(router)
    set_peer("sql", :down)
    expect router.get("/policy").status() == 503 and polling.get("/policy").status() == 503
    set_peer("sql", :ok)
    expect becomes_true(1m, () => polling.get("/policy").status() == 304)
  })
}
