// Publishing a policy at one site, and rolling it back.
import tasks
import /src/main { with_server }
import ./helpers/bodies { policy_json }
import ./helpers/people { log_in }
import ./helpers/replies { refusal_in }
import ./helpers/test_tenant { add_admin, add_tenant, set_contract }

with main

test "each site numbers its versions from 1, and keeps them all" {
  with_server(() => {
    acme = add_tenant(log_in("owner"), "acme", 500)
    (oslo, rome) = (acme.add_site("oslo"), acme.add_site("rome"))
    expect acme.publish(oslo, policy_json(100, "voice=0 bulk=0")).int_at("version") == 1
    expect acme.publish(oslo, policy_json(200, "voice=63 bulk=0")).int_at("version") == 2
    expect acme.publish(rome, policy_json(50)).int_at("version") == 1

    expect acme.admin.get("{oslo}/versions/1").json_at("policy")
      == policy_json(100, "voice=0 bulk=0")
    expect acme.admin.get("{oslo}/versions/2").json_at("policy")
      == policy_json(200, "voice=63 bulk=0")
    expect acme.admin.get("{oslo}/versions/3").status() == 404
    history = acme.admin.get("{oslo}/versions")
    expect history.int_at("items.size") == 2 and history.int_at("items.0.version") == 2
    expect acme.admin.get("{acme.path}/sites/99/versions").status() == 404
    expect acme.publish("{acme.path}/sites/99", policy_json(0)).status() == 404
  })
}

test "a policy with a bad code, weight or bandwidth isn't published" {
  with_server(() => {
    acme = add_tenant(log_in("owner"), "acme", 500)
    oslo = acme.add_site("oslo")
    for dscp in [-1, 64] {
      expect refusal_in(acme.publish(oslo, policy_json(1, "voice={dscp} bulk=0")))
        == "400 markings[0].dscp"
    }

    for weight in [29, 31] {
      expect refusal_in(acme.publish(oslo, policy_json(1, queues: "voice={weight} rest=70")))
        == "400 bad_weights"
    }

    negative_weight = policy_json(1, queues: "voice=-1 rest=101")
    for body in [negative_weight, policy_json(-1), policy_json(Int.max_value())] {
      expect acme.publish(oslo, body).status() == 400
    }

    expect refusal_in(acme.publish(oslo, policy_json(1, "voice=46 voice=0")))
      == "400 repeated_class"
    expect refusal_in(acme.publish(oslo, policy_json(1, queues: "voice=30 voice=70")))
      == "400 repeated_queue"
    expect acme.admin.get(oslo).int_at("version") == 0
  })
}

test "a tenant's sites can share all of its contract, and no more" {
  with_server(() => {
    staff = log_in("owner")
    (acme, bolt) = (add_tenant(staff, "acme", 500), add_tenant(staff, "bolt", 500))
    (oslo, rome) = (acme.add_site("oslo"), acme.add_site("rome"))
    expect bolt.publish(bolt.add_site("bonn"), policy_json(500)).status() == 201
    expect acme.publish(oslo, policy_json(300)).status() == 201
    refused = acme.publish(rome, policy_json(201))
    expect refusal_in(refused) == "409 over_contract" and refused.contains("leaves 200 kbps")
    expect acme.publish(rome, policy_json(200)).int_at("version") == 1

    for client in [staff, acme.admin] {
      expect client.get(acme.path).int_at("reserved_kbps") == 500
    }

    // Only a site's current policy counts.
    expect acme.publish(oslo, policy_json(300, "voice=40 bulk=0")).status() == 201
    expect refusal_in(set_contract(staff, acme, 499)) == "409 below_reserved"
    expect acme.publish(oslo, policy_json(299)).status() == 201
    expect staff.get(acme.path).int_at("reserved_kbps") == 499
    expect set_contract(staff, acme, 499).status() == 204
  })
}

test "two admins and staff who act at once can't overrun the contract" {
  with_server(() => {
    staff = log_in("owner")
    acme = add_tenant(staff, "acme", 500)
    colleague = add_admin(staff, acme.path, "cy")
    (oslo, rome) = (acme.add_site("oslo"), acme.add_site("rome"))
    statuses = tasks.map_index(3, at => match at {
      0 => acme.publish(oslo, policy_json(300)).status()
      1 => colleague.post("{rome}/versions", policy_json(300)).status()
      else => set_contract(staff, acme, 299).status()
    })

    expect statuses.count(status => status == 409) == 2
    expect statuses.count(status => status is 201 | 204) == 1

    numbers = tasks.map_index(4, _ => acme.publish(oslo, policy_json(0)).int_at("version")).sorted()
    expect numbers == List.filled_by(4, at => numbers[0] + at)
  })
}

// ## Rolling back

test "rolling back publishes the earlier content as a new version" {
  with_server(() => {
    acme = add_tenant(log_in("owner"), "acme", 500)
    (oslo, rome) = (acme.add_site("oslo"), acme.add_site("rome"))
    _ = acme.publish(oslo, policy_json(100, "voice=10 bulk=0"))
    _ = acme.publish(oslo, policy_json(200, "voice=20 bulk=0"))

    restored = acme.roll_back(oslo, 1)
    expect restored.int_at("version") == 3 and restored.int_at("restored_from") == 1
    expect acme.admin.get("{oslo}/versions/3").json_at("policy")
      == policy_json(100, "voice=10 bulk=0")
    expect acme.admin.get("{oslo}/versions/2").json_at("policy")
      == policy_json(200, "voice=20 bulk=0")
    expect acme.admin.get(oslo).int_at("expedited_kbps") == 100

    for missing in [-1, 0, 4] { expect acme.roll_back(oslo, missing).status() == 404 }
    expect acme.roll_back(rome, 1).status() == 404
  })
}

test "a rollback can't take back bandwidth that another site now has" {
  with_server(() => {
    acme = add_tenant(log_in("owner"), "acme", 500)
    (oslo, rome) = (acme.add_site("oslo"), acme.add_site("rome"))
    _ = acme.publish(oslo, policy_json(400))
    _ = acme.publish(oslo, policy_json(100))
    _ = acme.publish(rome, policy_json(101))
    expect refusal_in(acme.roll_back(oslo, 1)) == "409 over_contract"
    expect acme.admin.get(oslo).int_at("version") == 2
  })
}

test "whatever fails, a rollback that's retried makes one version" {
  set_time_limit(5m)
  with_server(() => {
    acme = add_tenant(log_in("owner"), "acme", 500)
    oslo = acme.add_site("oslo")
    for kbps in [400, 100] { _ = acme.publish(oslo, policy_json(kbps)) }

    retrying = acme.with_key("k")
    _ = simulate(() => retrying.roll_back(oslo, 1))
    expect retrying.roll_back(oslo, 1).int_at("version") == 3
    expect acme.admin.get("{oslo}/versions").int_at("items.size") == 3
    expect acme.admin.get(oslo).int_at("expedited_kbps") == 400
  })
}
