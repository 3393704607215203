// Rollouts, their dry runs and undoing them.
import json
import tasks
import server/scenarios { Reply, wait }
import /src/main { restart }
import ./helpers/bodies {
  as_dry_run, change_of, commented, other_policy, policy_json, to_kbps, to_policy, to_version,
}
import ./helpers/network { Network, OneSite, with_network, with_one_site }
import ./helpers/other_program { rows_in_brief, saved_rows, while_locked }
import ./helpers/people { account_id }
import ./helpers/replies { has_changes, is_over_by, is_rollout, listed, made, refusal_in }
import ./helpers/test_tenant { TestTenant, add_admin, add_tenant, set_contract, up_to_date }

with main

test "a rollout gives each site a new policy, an earlier one or a new bandwidth" {
  with_network(net => {
    Network { acme, oslo, rome, lima, .. } = net
    first =
      acme.roll_out([to_kbps(oslo, 900), to_policy(rome, other_policy(100))], commented("move"))
    expect first.status() == 201 and first.int_at("number") == 1
    expect first.text_at("comment") == "move" and first.text_at("published_by") == account_id("ann")
    expect has_changes(first, 1000, [made(oslo, 2, 900), made(rome, 2, 100)])
    expect net.serves(oslo, 2, policy_json(900)) and net.serves(rome, 2, other_policy(100))

    history = acme.admin.get("{oslo}/versions")
    expect history.int_at("items.0.rollout") == 1
    expect not history.json_at("items.1").contains("rollout")
    for field in ["published_by", "published_at"] {
      expect history.text_at("items.0.{field}") == first.text_at(field)
    }

    second = acme.roll_out([to_policy(lima, policy_json(0)), to_version(rome, 1), to_kbps(oslo, 7)])
    expect second.int_at("number") == 2 and not second.contains("comment")
    expect has_changes(second, 407, [made(lima, 1, 0), made(rome, 3, 400, 1), made(oslo, 3, 7)])
    expect net.serves(lima, 1, policy_json(0))
      and net.serves(rome, 3, policy_json(400))
      and net.serves(oslo, 3, policy_json(7))
    expect acme.admin.get(acme.path).int_at("reserved_kbps") == 407
  })
}

test "a malformed rollout gets 400, before any change is looked at" {
  with_network(net => {
    Network { acme, oslo, rome, .. } = net
    stale = to_kbps(oslo, 1, if_version: 9)
    malformed: [(Text, Str)] = [
      (to_kbps(oslo, 2), "repeated_site changes[1]"),
      (to_policy(rome, policy_json(1, queues: "voice=30 rest=69")), "bad_weights changes[1]"),
      (to_policy(rome, policy_json(1, queues: "rest=30 rest=70")), "repeated_queue changes[1]"),
      (to_policy(rome, policy_json(1, "voice=46 voice=0")), "repeated_class changes[1]"),
      (to_policy(rome, policy_json(1, "voice=64")), "changes[1].policy.markings[0].dscp"),
      (to_policy(rome, policy_json(1, "voice\u{200b}=46")), "changes[1].policy"),
      (to_kbps(rome, -1), "changes[1].expedited_kbps"),
      (change_of(rome, 1).finish(), "changes[1]"),
      (change_of(rome, 1).put("restore", 1).put("expedited_kbps", 1).finish(), "changes[1]"),
      (change_of(rome, 1).put("restore", 1).raw("policy", policy_json(1)).finish(), "changes[1]"),
      (
        change_of(rome, 1).put("expedited_kbps", 1).raw("policy", policy_json(1)).finish(),
        "changes[1]",
      ),
      (`{"restore":1}`, "changes[1].site_id"),
    ]

    for (change, expected) in malformed {
      expect refusal_in(acme.roll_out([stale, change])) == "400 {expected}"
    }

    expect refusal_in(acme.roll_out([])) == "400 changes"
    expect refusal_in(acme.roll_out([stale], commented("a".repeat(201)))) == "400 comment"
  })
}

test "a null in a rollout counts as left out, except for dry_run" {
  with_one_site(one => {
    OneSite { acme, oslo, .. } = one
    var change = change_of(oslo).put("expedited_kbps", 5)
    for field in ["if_version", "policy", "restore"] { change = change.raw(field, "null") }
    reply = acme.roll_out([change.finish()], json.object().raw("comment", "null"))
    expect is_rollout(reply, 1) and has_changes(reply, 5, [made(oslo, 2, 5)])
    expect not reply.contains("comment") and acme.admin.get(oslo).int_at("version") == 2

    before = saved_rows()
    refused = acme.roll_out([to_kbps(oslo, 6)], json.object().raw("dry_run", "null"))
    expect refusal_in(refused) == "400 dry_run" and saved_rows() == before
  })
}

test "a tenant's rollouts are listed newest first, and each reads as it did when it was published" {
  with_network(net => {
    Network { acme, oslo, rome, .. } = net
    rollouts = "{acme.path}/rollouts"
    replies = [
      acme.roll_out([to_kbps(rome, 1), to_kbps(oslo, 2)], commented("cut")),
      acme.roll_out([to_version(oslo, 1)]),
      acme.roll_out([to_kbps(oslo, 3), to_kbps(rome, 4)]),
    ]

    _ = acme.publish(oslo, policy_json(9))
    for at, reply in replies {
      expect acme.admin.get("{rollouts}/{at + 1}").body == reply.body
    }

    for missing in ["0", "4", "x"] {
      expect acme.admin.get("{rollouts}/{missing}").status() == 404
    }

    expect listed(acme.admin, rollouts, "number") == ["3", "2", "1"]
    expect listed(acme.admin, rollouts, "site_count") == ["2", "1", "2"]
    expect acme.admin.get(rollouts).json_at("items.2")
      == replies[0].body.cut_text(`"changes"`).0 + `"site_count":2}`
  })
}

test "a dry run of a rollout says what would result, and uses up no number and no key" {
  with_network(net => {
    Network { acme, oslo, rome, .. } = net
    (before, keyed) = (net.state(), acme.with_key("k"))
    changes = [to_kbps(rome, 300), to_version(oslo, 1)]
    tried = keyed.roll_out(changes, as_dry_run().put("comment", "cut"))
    expected = json.object()
      .put("reserved_kbps", 900)
      .raw_list("changes", [made(rome, 2, 300), made(oslo, 2, 600, 1)])
    expect tried.status() == 200 and tried.body == expected.finish()
    expect net.state() == before

    real = keyed.roll_out(changes, json.object().put("dry_run", false))
    expect real.status() == 201 and real.int_at("number") == 1
    expect real.json_at("changes") == tried.json_at("changes")
    expect keyed.roll_out(changes, json.object().put("dry_run", false)).body == real.body
    expect refusal_in(keyed.roll_out(changes[..1])) == "409 key_reused"
    expect refusal_in(keyed.roll_out(changes[..1], as_dry_run())) == "409 key_reused"
    expect net.serves(rome, 2, policy_json(300))
  })
}

test "undoing a rollout can be tried first, has a comment of its own, and is safe to retry" {
  with_network(net => {
    Network { acme, oslo, rome, .. } = net
    _ = acme.roll_out([to_policy(rome, other_policy(1)), to_kbps(oslo, 2)], commented("cut"))
    (before, keyed) = (net.state(), acme.with_key("k"))
    restored = [made(rome, 3, 400, 1), made(oslo, 3, 600, 1)]
    tried = keyed.undo(1, as_dry_run())
    expect tried.status() == 200 and has_changes(tried, 1000, restored)
    expect refusal_in(acme.undo(99, commented(""))) == "400 comment"
    expect net.state() == before

    undo = keyed.undo(1, commented("oops"))
    expect undo.status() == 201 and has_changes(undo, 1000, restored)
    expect undo.int_at("undoes") == 1 and undo.text_at("comment") == "oops"
    expect keyed.undo(1, commented("oops")).body == undo.body
    expect acme.admin.get("{acme.path}/rollouts").int_at("items.0.undoes") == 1
    expect not acme.undo(2).contains("comment")
  })
}

// ## Crashes and races

test "whatever fails, a rollout or an undo changes all of its sites or none, and a retry adds nothing" {
  set_time_limit(10m)
  is_undo = each(false, true)
  with_network(net => {
    changes = [to_kbps(net.oslo, 900), to_policy(net.rome, other_policy(100))]
    expect net.acme.roll_out([to_kbps(net.rome, 1), to_kbps(net.oslo, 2)]).status() == 201
    (before, keyed) = (rows_in_brief(), net.acme.with_key("k"))
    after = if is_undo { "3:600:3 3:400:3 0:0:0, 2" } else { "3:900:3 3:100:3 0:0:0, 2" }

    reply = simulate(() => if is_undo { keyed.undo(1) } else { keyed.roll_out(changes) })
    left = rows_in_brief()
    expect left == after or (left == before and reply.end is not :status(201))
    expect is_rollout(if is_undo { keyed.undo(1) } else { keyed.roll_out(changes) }, 2)
    expect rows_in_brief() == after
  })
}

test "of a rollout, an undo, a publish and a new contract that race, those that clash are refused" {
  with_network(net => {
    Network { staff, acme, oslo, rome, .. } = net
    colleague = acme.by(add_admin(staff, acme.path, "cy"))
    expect acme.roll_out([to_kbps(oslo, 100), to_kbps(rome, 100)]).status() == 201

    // Each of the four rules out the other three.
    first = each(0..4)
    statuses = tasks.map_index(4, at => match (first + at) % 4 {
      0 => acme.undo(1).status()
      1 => colleague.roll_out([to_kbps(rome, 100, 2), to_kbps(oslo, 800, 2)]).status()
      2 => acme.publish(net.lima, policy_json(800)).status()
      else => set_contract(staff, acme, 899).status()
    })

    expect statuses.count(status => status == 409) == 3
    expect rows_in_brief()
      == [
        "3:600:3 3:400:3 0:0:0, 2",
        "3:800:3 3:100:3 0:0:0, 2",
        "2:100:2 2:100:2 1:800:1, 1",
        "2:100:2 2:100:2 0:0:0, 1",
      ][(first + (statuses.find_where(status => status < 300) else panic("one is saved"))) % 4]
  })
}

test "routers get none of a rollout's versions until they can get them all" {
  with_network(net => {
    Network { acme, oslo, rome, .. } = net
    while_locked(each("Oslo", "Rome"), 10s, () => {
      _ = tasks.all(
        () => {
          expect acme.roll_out([to_kbps(oslo, 1), to_kbps(rome, 2)]).status() == 201
        },
        () => {
          wait(5s)
          expect net.serves(oslo, 1, policy_json(600)) and net.serves(rome, 1, policy_json(400))
        },
      )
    })

    expect net.serves(oslo, 2, policy_json(1)) and net.serves(rome, 2, policy_json(2))
  })
}

// ## One tenant, through seven rollouts

// Each part goes on from the one before. test/two-copies.py has rollouts of 1,000 sites.
test "a tenant moves bandwidth by rollouts, tries them first and undoes them" {
  with_network(net => {
    beta = add_tenant(net.staff, "bob", 1)
    bonn = beta.add_site("Bonn")
    first = net.check_first_rollout()
    net.check_refusals(bonn)
    net.check_undoing()
    net.check_retry_and_history(first)
    net.check_outsiders(beta, bonn)
    net.check_race()
  })
}

fn Network.check_first_rollout(self) -> Reply {
  Network { acme, oslo, rome, .. } = self
  polling = [oslo, rome].map(site => up_to_date(@routers[site]))

  changes = [to_kbps(oslo, 900, if_version: 1), to_policy(rome, other_policy(100), if_version: 1)]
  figures = [made(oslo, 2, 900), made(rome, 2, 100)]
  tried = acme.roll_out(changes, as_dry_run().put("comment", "move"))
  expect tried.status() == 200 and has_changes(tried, 1000, figures)
  expect polling.all(router => router.get("/policy").status() == 304)
  expect acme.admin.get("{acme.path}/rollouts").int_at("items.size") == 0

  first = acme.roll_out(changes, commented("move"))
  expect is_rollout(first, 1) and has_changes(first, 1000, figures)
  expect polling.all(router => router.get("/policy").status() == 200)
  expect @serves(oslo, 2, policy_json(900)) and @serves(rome, 2, other_policy(100))
  expect acme.admin.get("{oslo}/versions/2").int_at("rollout") == 1
  expect not acme.admin.get("{oslo}/versions/1").contains("rollout")
  first
}

fn Network.check_refusals(self, others_site: Str) {
  Network { acme, oslo, rome, lima, .. } = self
  before = @state()
  light = policy_json(1, queues: "voice=30 rest=69")
  refused: [(List<Text>, Str)] = [
    ([to_kbps(oslo, 5000), to_kbps(rome, 50, if_version: 1)], "409 stale changes[1]"),
    ([to_kbps(lima, 5), to_version(oslo, 9)], "409 no_policy changes[0]"),
    ([to_version(oslo, 9), to_kbps(lima, 5)], "404 changes[0]"),
    ([to_kbps(oslo, 800), to_kbps(oslo, 700)], "400 repeated_site changes[1]"),
    ([to_kbps(oslo, 800, if_version: 1), to_policy(rome, light)], "400 bad_weights changes[1]"),
    ([to_kbps(others_site, 0)], "404 changes[0]"),
    ([], "400 changes"),
    ([change_of(oslo).finish()], "400 changes[0]"),
    ([change_of(oslo).put("restore", 1).put("expedited_kbps", 1).finish()], "400 changes[0]"),
  ]

  for more in [json.object(), as_dry_run()] {
    expect is_over_by(
      acme.roll_out([to_kbps(oslo, 800), to_policy(lima, policy_json(101))], more),
      1,
    )
    for (changes, expected) in refused {
      expect refusal_in(acme.roll_out(changes, more)) == expected
    }

    expect acme.roll_out([to_kbps(others_site, 0)], more).body
      == acme.roll_out([to_kbps("/99", 0)], more).body
    expect @state() == before
  }
}

fn Network.check_undoing(self) {
  Network { staff, acme, oslo, rome, .. } = self
  second = acme.undo(1)
  expect is_rollout(second, 2) and second.int_at("undoes") == 1
  expect @serves(oslo, 3, policy_json(600)) and @serves(rome, 3, policy_json(400))
  for site in [oslo, rome] {
    version = acme.admin.get("{site}/versions/3")
    expect version.int_at("restored_from") == 1 and version.int_at("rollout") == 2
  }

  expect refusal_in(acme.undo(1)) == "409 stale changes[0]" and acme.undo(99).status() == 404

  third = acme.roll_out([to_kbps(oslo, 100), to_version(rome, 2)])
  expect is_rollout(third, 3) and third.int_at("reserved_kbps") == 200
  expect set_contract(staff, acme, 500).status() == 204
  expect is_over_by(acme.undo(3, as_dry_run()), 500) and is_over_by(acme.undo(3), 500)
  expect set_contract(staff, acme, 1000).status() == 204
  (fourth, fifth) = (acme.undo(3), acme.undo(4))
  expect is_rollout(fourth, 4) and is_rollout(fifth, 5)
  expect has_changes(fourth, 1000, [made(oslo, 5, 600, 3), made(rome, 5, 400, 3)])
  expect has_changes(fifth, 200, [made(oslo, 6, 100, 4), made(rome, 6, 100, 4)])
  expect @serves(oslo, 6, policy_json(100)) and @serves(rome, 6, other_policy(100))
}

fn Network.check_retry_and_history(self, first: Reply) {
  Network { acme, lima, .. } = self
  changes = [to_policy(lima, policy_json(50), if_version: 0)]
  sixth = acme.with_key("k").roll_out(changes)
  expect is_rollout(sixth, 6) and sixth.int_at("reserved_kbps") == 250
  restart()
  repeat = acme.with_key("k").roll_out(changes)
  expect repeat.status() == 201 and repeat.body == sixth.body and @serves(lima, 1, policy_json(50))
  expect refusal_in(acme.undo(6)) == "409 no_policy changes[0]"

  rollouts = "{acme.path}/rollouts"
  expect listed(acme.admin, rollouts, "number") == ["6", "5", "4", "3", "2", "1"]
  expect listed(acme.admin, rollouts, "site_count") == ["1", "2", "2", "2", "2", "2"]
  expect acme.admin.get("{rollouts}/1").body == first.body
}

fn Network.check_outsiders(self, beta: TestTenant, own_site: Str) {
  expect is_rollout(beta.roll_out([to_policy(own_site, policy_json(1))]), 1)
  for (client, status) in [(beta.admin, 404), (@staff, 404), (@routers[@oslo], 401)] {
    outsider = @acme.by(client)
    replies = [
      client.get("{@acme.path}/sites"),
      client.get("{@acme.path}/rollouts"),
      client.get("{@acme.path}/rollouts/5"),
      outsider.roll_out([to_kbps(@oslo, 0)]),
      outsider.undo(5),
    ]

    expect replies.all(reply => reply.status() == status)
  }
}

fn Network.check_race(self) {
  Network { acme, oslo, rome, .. } = self
  changes = [to_kbps(oslo, 200, if_version: 6), to_kbps(rome, 300, if_version: 6)]
  replies = tasks.map_index(20, _ => acme.roll_out(changes))
  expect replies.count(reply => is_rollout(reply, 7)) == 1
  expect replies.count(reply => refusal_in(reply) == "409 stale changes[0]") == 19
  expect @serves(oslo, 7, policy_json(200)) and @serves(rome, 7, other_policy(300))
  expect acme.admin.get(acme.path).int_at("reserved_kbps") == 550

  expect acme.publish(rome, policy_json(10)).status() == 201
  expect refusal_in(acme.undo(7)) == "409 stale changes[1]" and @serves(oslo, 7, policy_json(200))
}
