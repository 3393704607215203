// Searches every route for a way to reach, or learn of, another tenant's data.
import server/access_test { Customer }
import server/request_search
import server/two_worlds
import /src/main { with_server }
import ./helpers/bodies { commented, named, policy_json, to_kbps, to_policy, to_version }
import ./helpers/people { accept, log_in }
import ./helpers/replies { is_rollout }
import ./helpers/test_tenant { add_tenant, post_key, router_with }

with main

fn set_up_customer(name: Str) -> Customer {
  staff = log_in("owner")
  tenant = add_tenant(staff, name, 4)
  leaving = staff.post("{tenant.path}/admins", named("{name}-leaver"))
  leaver = accept(leaving)
  mistake = staff.post("{tenant.path}/admins", named("{name}-typo"))
  _ = staff.delete("/accounts/{mistake.text_at("id")}")

  (site, _) = (tenant.add_site("{name} one"), tenant.add_site("{name} two"))
  for kbps in [2, 1] {
    _ = tenant.publish(site, policy_json(kbps, "voice=46 {name}-bulk=0"))
  }

  _ = tenant.roll_back(site, 1)
  _ = tenant.roll_out([to_policy(site, policy_json(2, "{name}-voice=46"), if_version: 3)])
  _ = tenant.undo(1, commented("{name} undo"))
  _ = tenant.roll_out([to_kbps(site, 1)], commented("{name} cut"))
  _ = tenant.copy_site("{name} three", site)
  for list in ["{tenant.path}/sites", "{tenant.path}/rollouts", "{site}/versions"] {
    _ = tenant.admin.get("{list}?after={tenant.admin.get("{list}?limit=1").text_at("next")}")
  }

  router = router_with(post_key(tenant.admin, site, "{name} edge"))
  _ = post_key(tenant.admin, site, "{name} spare")

  // The access test logs in as the owner over 20 times, which ends the owner's first session.
  remover = accept(staff.post("/staff", named("{name}-remover")))
  Customer {
    people: [tenant.admin, router],
    staff: [staff],
    staff_only: [
      "/staff",
      "/accounts/*",
      "POST /tenants",
      "/tenants/:tenant/contract",
      "POST /tenants/:tenant/admins",
    ],
    refused: [(router, "/* except /policy /login /join /healthz")],
    leavers: [(leaver, remover.new_request("DELETE", "/accounts/{leaving.text_at("id")}", ""))],
  }
}

// This finds each route by itself, including any that's added later.
test "each route keeps tenants apart" {
  set_time_limit(10m)

  // An invitation works for whoever holds its code, and this test passes staff's codes around.
  access_test.run(with_server, set_up_customer, [:shared_input("POST /join", "code")])
}

test "no sequence of requests breaks a rule or gets a 500" (seed: request_search.Seed) {
  set_time_limit(10m)
  request_search.run(with_server, seed, set_up_customer, requests: 250)
}

// After the scene, this tries every route with each id and word that it has seen. So each one
// that's added here makes it much slower.
test "no reply to a tenant depends on another tenant's sites, policies, rollouts or keys" {
  set_time_limit(10m)
  two_worlds.run(with_server, worlds => {
    staff = log_in("owner")
    (acme, bolt) = (add_tenant(staff, "acme", 1), add_tenant(staff, "bolt", 1))
    hidden = worlds.secretly(owner: bolt.admin, outsiders: [acme.admin], () => {
      site = bolt.set_up_site("oslo", 1).0
      expect bolt.roll_out([to_kbps(site, 1)]).status() == 201
      bolt.admin.get(site)
    })

    // Acme uses the same name and all of its own contract, and asks for the hidden site by its id.
    (own, _) = acme.set_up_site("oslo", 1)
    expect acme.undo(1).status() == 404 and is_rollout(acme.roll_out([to_kbps(own, 1)]), 1)
    for tenant in [acme, bolt] {
      site = "{tenant.path}/sites/{hidden.int_at("id")}"
      expect acme.publish(site, policy_json(0)).status() == 404
      expect acme.roll_back(site, 1).status() == 404
      expect post_key(acme.admin, site, "edge").status() == 404
      expect tenant.by(acme.admin).copy_site("oslo 2", site).status() == 404
      for change in [to_version(site, 1), to_kbps(site, 0, if_version: 1)] {
        expect tenant.by(acme.admin).roll_out([change]).status() == 404
      }
    }
  })
}
