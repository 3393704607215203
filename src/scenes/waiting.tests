// Who waits while a tenant's writes are held up, and who doesn't.
import sql
import tasks
import time
import server/scenarios { anonymous, wait }
import server/test_db
import /src/main { password_of, restart_with_owner, with_server }
import ./helpers/bodies {
  as_dry_run, id_in, named, padded, policy_json, rollout_json, to_kbps, to_policy,
}
import ./helpers/network { Network, with_network }
import ./helpers/other_program { saved_rows, while_locked, while_open }
import ./helpers/people { accept, change_password, log_in, remove, try_join }
import ./helpers/replies { copied_from, is_rollout, refusal_in }
import ./helpers/test_tenant { TestTenant, add_admin, add_tenant, post_key, set_contract }

with main

// Calls `late` once more of the tenant's publishes are waiting than can reach the database.
fn behind_a_backlog(tenant: TestTenant, site: Str, late: concurrent fn()) {
  _ = tasks.all(
    () => tasks.map_index(4, _ => tenant.publish(site, policy_json(1))),
    () => {
      wait(1s)
      late()
    },
  )
}

// ## Other tenants

test "a tenant can revoke a key while another's publishes wait for a lock" {
  with_server(() => {
    staff = log_in("owner")
    (acme, bolt) = (add_tenant(staff, "acme", 500), add_tenant(staff, "bolt", 500))
    (oslo, bonn) = (acme.add_site("oslo"), bolt.add_site("bonn"))
    key = "{bonn}/keys/{post_key(bolt.admin, bonn, "edge").text_at("id")}"
    while_locked("oslo", 20s, () => {
      (statuses, revoked) = tasks.all(
        () => tasks.map_index(20, _ => acme.publish(oslo, policy_json(1)).status()),
        () => {
          wait(1s)
          bolt.admin.with_timeout(2s).delete(key)
        },
      )

      expect revoked.end is :status(204)
      expect statuses == List.filled(20, 201)
    })
  })
}

type Write =
  | add_site
  | publish
  | roll_back
  | roll_out
  | undo
  | add_key
  | revoke_key
  | set_contract
  | invite

// Each of these writes has more callers and more requests than the server has connections.
test "whichever of a tenant's writes are held up, they wait, and nobody else does" {
  set_time_limit(2m)
  with_server(() => {
    staff = log_in("owner")
    (acme, bolt) = (add_tenant(staff, "acme", 500), add_tenant(staff, "bolt", 500))
    (oslo, router) = acme.set_up_site("oslo", 1)
    admins = List.filled_by(16, at => add_admin(staff, acme.path, "admin{at}"))
    keys = admins.map(admin => post_key(admin, oslo, "edge").text_at("id"))
    spares = List.filled_by(16, at => acme.add_site("spare{at}"))
    for spare in spares { _ = acme.publish(spare, policy_json(0)) }

    for write in Write.all {
      while_locked("oslo", 20s, () => {
        _ = tasks.all(
          () => { expect acme.publish(oslo, policy_json(1)).status() == 201 },
          () => {
            wait(1s)
            statuses = tasks.map_index(16, at => {
              tenant = acme.by(admins[at])
              reply = match write {
                :add_site => tenant.admin.post("{acme.path}/sites", named("site{at}"))
                :publish => tenant.publish(oslo, policy_json(at))
                :roll_back => tenant.roll_back(oslo, 1)
                :roll_out => tenant.roll_out([to_kbps(spares[at], 1)])
                :undo => tenant.undo(at + 1)
                :add_key => post_key(tenant.admin, oslo, "spare")
                :revoke_key => tenant.admin.delete("{oslo}/keys/{keys[at]}")
                :set_contract => set_contract(staff, acme, 500 + at)
                :invite => staff.post("{acme.path}/admins", named("guest{at}"))
              }

              reply.status()
            })

            done = if write is :revoke_key | :set_contract { 204 } else { 201 }
            expect statuses == List.filled(16, done)
          },
          () => {
            wait(5s)
            began = Clock.monotonic()
            expect bolt.set_up_site("for {write}", 1).1.get("/policy").status() == 200
            expect set_contract(staff, bolt, 500).status() == 204
            expect bolt.admin.post("{oslo}/versions", policy_json(1)).status() == 404
            expect [router, anonymous()].all(
              client => set_contract(client, acme, 1).status() == 401
            )
            expect acme.admin.get(oslo).status() == 200 and router.get("/policy").status() == 200
            expect Clock.monotonic() - began < 2s
          },
        )
      })
    }
  })
}

// Another program changes each of Bolt's tables in every way that the server does. It then has
// Postgres check the rules, which takes their locks as a commit does.
test "while one tenant's changes are being committed, none of another's writes waits" {
  with_network(net => {
    bolt = add_tenant(net.staff, "bolt", 1000)
    bonn = bolt.set_up_site("Bonn", 0).0
    expect is_rollout(bolt.roll_out([to_kbps(bonn, 0)]), 1)
    expect net.acme.publish(net.lima, policy_json(0)).status() == 201
    writes = net.every_write()
    committing: List<Sql> = [
      "update tenant set contract_kbps = 999 where name = 'bolt'",
      "update site set version = 3 where name = 'Bonn'",
      """
        insert into site (id, tenant_id, name, version, expedited_kbps)
        select 1, tenant_id, 'Kiel', 1, 0 from site where name = 'Bonn'
        """,
      """
        insert into rollout (tenant_id, number, undoes, site_count, reserved_kbps, published_by)
        select tenant_id, 2, 1, 1, 0, 'psql' from site where name = 'Bonn'
        """,
      """
        insert into policy_version
          (tenant_id, site_id, version, policy, restored_from, rollout, rollout_place, published_by)
        select tenant_id, site_id, 3, policy, 1, 2, 0, 'psql'
        from policy_version where site_id = {id_in(bonn)} and version = 1
        """,
      """
        insert into policy_version (tenant_id, site_id, version, policy, copied_from, published_by)
        select tenant_id, 1, 1, policy, {copied_from(bonn, 1)}::text::jsonb, 'psql'
        from policy_version where site_id = {id_in(bonn)} and version = 1
        """,
      "set constraints all immediate",
    ]

    while_open(committing, 20s, () => {
      hasty = net.acme.by(net.acme.admin.with_timeout(1s))
      expect hasty.copy_site("Quito", net.lima).end is :status(201)
      for write in writes {
        expect write.send(write.client.with_timeout(1s)).end is :status(200..=204)
      }
    })
  })
}

// ## The tenant's own writes

test "a rollout or an undo may take longer than other requests" {
  with_network(net => {
    patient = net.acme.by(net.acme.admin.with_timeout(2m))
    while_locked("Oslo", 90s, () => {
      expect is_rollout(patient.roll_out([to_kbps(net.oslo, 1)]), 1)
    })

    while_locked("Oslo", 90s, () => { expect is_rollout(patient.undo(1), 2) })
  })
}

test "a write that gets no turn is refused as busy, and isn't done later" {
  with_server(() => {
    acme = add_tenant(log_in("owner"), "acme", 500)
    (oslo, rome) = (acme.add_site("oslo"), acme.add_site("rome"))
    while_locked("oslo", 29s, () => behind_a_backlog(acme, oslo, () => {
      // One that's too large doesn't wait to be told so.
      expect acme.publish(rome, padded(policy_json(1), 65_537)).status() == 413
      refused = acme.publish(rome, policy_json(1))
      expect refusal_in(refused) == "503 busy"
      expect refused.header("retry-after") != ""
    }))

    expect acme.publish(rome, policy_json(1)).int_at("version") == 1
  })
}

test "a rollout waits in the same line as other writes, unless it's too large" {
  with_network(net => {
    Network { acme, oslo, rome, .. } = net
    body = rollout_json([to_kbps(rome, 1)])
    rollouts = "{acme.path}/rollouts"
    while_locked("Oslo", 29s, () => behind_a_backlog(acme, oslo, () => {
      expect acme.admin.post(rollouts, padded(body, 1_048_577)).status() == 413
      expect refusal_in(acme.admin.post(rollouts, padded(body, each(1_000, 100_000)))) == "503 busy"
    }))

    expect is_rollout(acme.admin.post(rollouts, body), 1)
  })
}

test "a version or a site that had to wait is dated by when it was saved" {
  with_server(() => {
    acme = add_tenant(log_in("owner"), "acme", 500)
    oslo = acme.add_site("oslo")
    freed_at = Clock.now() + 20s
    while_locked("oslo", 20s, () => {
      _ = tasks.all(
        () => acme.publish(oslo, policy_json(1)),
        () => {
          wait(1s)
          acme.add_site("rome")
        },
      )
    })

    published_at = acme.admin.get("{oslo}/versions/1").text_at("published_at")
    expect time.parse(published_at) is some(moment) and moment >= freed_at
    expect test_db.rows("select name from site where created_at >= {freed_at}") == [["rome"]]
  })
}

test "slow uploads don't hold up a tenant's other writes" {
  with_server(() => {
    acme = add_tenant(log_in("owner"), "acme", 500)
    oslo = acme.add_site("oslo")
    slow = acme.by(acme.admin.with_slow_body(20s))
    behind_a_backlog(slow, oslo, () => {
      expect acme.publish(oslo, policy_json(1)).int_at("version") == 1
    })
  })
}

test "slow uploads of rollouts don't hold up a tenant's other writes" {
  with_server(() => {
    acme = add_tenant(log_in("owner"), "acme", 500)
    oslo = acme.add_site("oslo")
    body = rollout_json([to_policy(oslo, policy_json(1))])
    (slow, sent) = (acme.admin.with_slow_body(20s), padded(body, each(1_000, 100_000)))
    (statuses, version) = tasks.all(
      () => tasks.map_index(4, _ => slow.post("{acme.path}/rollouts", sent).status()),
      () => {
        wait(1s)
        acme.publish(oslo, policy_json(1)).int_at("version")
      },
    )

    expect version == 1 and statuses == List.filled(4, 201)
  })
}

// ## Signing out

// A rollout may run long, so the library checks its caller again, at a random moment that's at
// least 15 s in. If that comes before its turn, it ends with 504 there and then.
test "an admin who is removed while their write waits for a turn changes nothing" {
  (is_a_rollout, span) = (each(false, true), each(10s, 20s))
  with_server(() => {
    staff = log_in("owner")
    acme = add_tenant(staff, "acme", 500)
    (oslo, rome) = (acme.add_site("oslo"), acme.add_site("rome"))
    invitation = staff.post("{acme.path}/admins", named("cy"))
    leaver = acme.by(accept(invitation))
    while_locked("oslo", span, () => behind_a_backlog(acme, oslo, () => {
      _ = tasks.all(
        () => {
          began = Clock.monotonic()
          reply = if is_a_rollout {
            leaver.roll_out([to_policy(rome, policy_json(1))])
          } else {
            leaver.publish(rome, policy_json(1))
          }

          may_be_checked_again = is_a_rollout and Clock.monotonic() - began >= 15s
          expect reply.status() == 401 or (may_be_checked_again and reply.status() == 504)
        },
        () => {
          wait(1s)
          expect staff.delete("/accounts/{invitation.text_at("id")}").status() == 204
        },
      )
    }))

    expect acme.admin.get(rome).int_at("version") == 0
  })
}

// The two inviters, Sam and the owner, each let in one of Acme's admins and one of Bolt's.
test "whoever has no write waiting can leave during a rollout, and neither they nor others wait" {
  with_server(() => {
    owner = log_in("owner")
    sam = accept(owner.post("/staff", named("sam")))
    (acme, bolt) = (add_tenant(sam, "acme", 500), add_tenant(owner, "bolt", 500))
    (oslo, bonn) = (acme.set_up_site("oslo", 1).0, bolt.add_site("bonn"))
    writers = [acme, acme.by(add_admin(owner, acme.path, "ann"))]
    others = [bolt, bolt.by(add_admin(sam, bolt.path, "bob"))]
    for (name, tenant) in [("cy", acme), ("dee", bolt)] { _ = add_admin(sam, tenant.path, name) }
    invitation = sam.post("{acme.path}/admins", named("eve"))
    restart_with_owner("olga")
    olga = log_in("olga")

    while_locked("oslo", 25s, () => {
      _ = tasks.all(
        () => tasks.map(writers, writer => {
          expect writer.roll_out([to_kbps(oslo, 2)]).status() == 201
        }),
        () => {
          wait(1s)
          expect try_join(invitation.text_at("code"), password_of("eve")).status() == 204
          for name in ["cy", "dee", "eve", "sam", "owner"] {
            began = Clock.monotonic()
            expect log_in(name).post("/logout", "").status() == 204
            expect change_password(log_in(name), "one that's new").status() == 200
            expect remove(olga, name).status() == 204
            for other in others { expect other.publish(bonn, policy_json(1)).status() == 201 }
            expect Clock.monotonic() - began < 2s
          }
        },
      )
    })
  })
}

test "a logout that gives up on waiting for a rollout leaves the session alone" {
  with_network(net => {
    Network { staff, acme, oslo, .. } = net
    ann = acme.admin.with_timeout(2m)
    while_locked("Oslo", 60s, () => {
      _ = tasks.map_index(4, at => {
        wait(1s * at)
        match at {
          0 => expect is_rollout(acme.by(ann).roll_out([to_kbps(oslo, 1)]), 1)
          1 => _ = set_contract(staff.with_timeout(2m), acme, 2000)
          2 => expect staff.with_timeout(1s).post("/logout", "").status() == 503
          else => expect ann.post("/logout", "").status() == 503
        }
      })
    })

    for client in [ann, staff] {
      expect client.post("/logout", "").status() == 204 and client.get(acme.path).status() == 401
    }
  })
}

// ## Hanging up

test "a publish whose client hangs up while it waits isn't saved, and its retry is saved once" {
  is_next_in_line = each(false, true)
  with_network(net => {
    Network { acme, oslo, rome, lima, .. } = net
    keyed = acme.with_key("k")
    while_locked("Oslo", 20s, () => {
      _ = tasks.map_index(3, at => {
        wait(1s * at)
        match at {
          0 => expect is_rollout(acme.roll_out([to_kbps(oslo, 2)]), 1)
          1 => if not is_next_in_line { expect acme.publish(rome, policy_json(1)).status() == 201 }
          else => expect keyed.admin.with_timeout(5s).post("{lima}/versions", policy_json(111)).end
            is not :status(_)
        }
      })
    })

    expect acme.publish(lima, policy_json(222)).int_at("version") == 1
    retried = keyed.publish(lima, policy_json(111))
    expect retried.status() == 201 and retried.int_at("version") == 2
    expect keyed.publish(lima, policy_json(111)).body == retried.body
      and net.serves(lima, 2, policy_json(111))
  })
}

// These don't wait for any tenant's writes.
const prompt_writes: [Str] = ["POST /tenants", "POST /staff", "POST /join", "POST /login"]

// It waits either in the database or in the server, behind dry runs, which save nothing themselves.
test "no write whose client hangs up while it waits saves anything, or uses up its key" {
  writes_ahead = each(1, 3)
  with_network(net => {
    for write in net.every_write() {
      if not prompt_writes.has(write.route) {
        acme = net.acme.by(log_in("ann"))
        before = saved_rows()
        while_locked("Oslo", 10s, () => {
          _ = tasks.all(
            () => tasks.map_index(writes_ahead, _ => {
              expect acme.roll_out([to_kbps(net.oslo, 0)], as_dry_run()).status() == 200
            }),
            () => {
              wait(1s)
              expect write.send(write.client.with_timeout(5s)).end is not :status(_)
            },
          )
        })

        wait(5s)
        expect saved_rows() == before
      }

      expect write.send(write.client).status() is 200..=204
    }
  })
}
