// The rules that Postgres keeps by itself, even when the write doesn't come from the server.
import sql
import /src/main { with_server }
import ./helpers/bodies { policy_json, to_kbps }
import ./helpers/network { Network, with_network }
import ./helpers/other_program { outcome_of, outcome_of_publishing }
import ./helpers/people { log_in }
import ./helpers/replies { copied_from }
import ./helpers/test_tenant { add_tenant, post_tenant }

with main

test "the database itself keeps the contract and the history" {
  with_server(() => {
    acme = add_tenant(log_in("owner"), "acme", 500)
    oslo = acme.add_site("oslo")
    for kbps in [100, 200] { _ = acme.publish(oslo, policy_json(kbps)) }

    writes: [(Sql, Str)] = [
      ("update tenant set contract_kbps = 199", "within_contract"),
      ("update site set expedited_kbps = 0", "site_matches_policy"),
      ("update site set version = 3", "site_matches_policy"),
      ("update site set version = 1, expedited_kbps = 100", "site_version_never_falls"),
      ("update policy_version set published_by = 'nobody'", "version_never_changes"),
      ("delete from policy_version where version = 1", "version_is_kept"),
      (
        """
          insert into policy_version (tenant_id, site_id, version, policy, published_by)
          select tenant_id, site_id, 3, policy, published_by from policy_version where version = 1
          """,
        "new_version_is_current",
      ),
      ("update tenant set contract_kbps = 200", "saved"),
    ]

    for (statement, expected) in writes { expect outcome_of(statement).contains(expected) }
  })
}

// A site with no version has no row that refers to it, but it may have keys.
test "the database itself keeps a site with its tenant, and under its id" {
  with_server(() => {
    staff = log_in("owner")
    _ = add_tenant(staff, "acme", 500).add_site("oslo")
    _ = post_tenant(staff, "bolt", 500)

    writes: [(Sql, Str)] = [
      (
        "update site set tenant_id = (select id from tenant where name = 'bolt')",
        "site_never_moves",
      ),
      ("update site set id = id + 1", "site_never_moves"),
      ("delete from site", "site_is_kept"),
      ("update site set name = 'rome'", "saved"),
    ]

    for (statement, expected) in writes { expect outcome_of(statement).contains(expected) }
  })
}

// ## Policies

// The code comes second, so that a check of the first marking alone would miss it.
fn policy_with_code(code: Str) -> Text { policy_json(0, "a=1 b={code}") }

test "the database itself refuses a code that isn't 0 to 63" {
  with_server(() => {
    _ = add_tenant(log_in("owner"), "acme", 500).add_site("oslo")
    unmarked = policy_json(0, markings: "")
    expect outcome_of_publishing("oslo", unmarked) == "saved"
    for code in 0..=63 {
      expect outcome_of_publishing("oslo", policy_with_code("{code}")) == "saved"
    }

    codes = ["-1", "64", "70", "100", "146", "46.5", "46.0", `"46"`, "[46]", "null", "1e30"]
    shapes = [`[{"class":"a"}]`, "[46]", `{"class":"a","dscp":46}`, "null"]
    flawed =
      codes.map(code => policy_with_code(code)) + shapes.map(shape => unmarked.replace("[]", shape))
    for policy in flawed + [unmarked.replace("markings", "marks")] {
      expect outcome_of_publishing("oslo", policy).contains("codes_in_range")
    }
  })
}

fn policy_with_weights(weights: Str) -> Text {
  policy_json(0, queues: weights.words().map(weight => "q={weight}").join(" "))
}

test "the database itself refuses weights that don't sum to 100" {
  with_server(() => {
    _ = add_tenant(log_in("owner"), "acme", 500).add_site("oslo")
    for weights in ["100", "50 50", "0 1 99"] {
      expect outcome_of_publishing("oslo", policy_with_weights(weights)) == "saved"
    }

    lists = ["", "50 49", "50 51", "101 -1", "100 -1", "49.5 50.5", `"100"`, "100 null", "1e30"]
    shapes = [`[{"name":"a","weight":100},{"name":"b"}]`, "[100]", `{"weight":100}`, "null"]
    flawed = lists.map(list => policy_with_weights(list))
      + shapes.map(shape => policy_json(0, queues: "").replace("[]", shape))
    for policy in flawed + [policy_json(0).replace("queues", "lanes")] {
      expect outcome_of_publishing("oslo", policy).contains("weights_sum_to_100")
    }
  })
}

// ## Rollbacks, copies and rollouts

test "the database itself refuses a rollback that isn't the earlier version's content" {
  with_server(() => {
    acme = add_tenant(log_in("owner"), "acme", 500)
    (oslo, rome) = (acme.add_site("oslo"), acme.add_site("rome"))
    (first, second, romes) =
      (policy_json(1, "voice=10 bulk=0"), policy_json(1, "voice=20 bulk=0"), policy_json(1))
    for (site, body) in [(oslo, first), (oslo, second), (rome, romes)] {
      expect acme.publish(site, body).status() == 201
    }

    // The new version would be 3, so that one names itself.
    for (policy, version) in [(second, 1), (romes, 1), (first, 0), (first, 3), (first, 4)] {
      expect outcome_of_publishing("oslo", policy, version).contains("rollback_restores_content")
    }

    expect outcome_of_publishing("oslo", first, restored_from: 1) == "saved"
  })
}

test "the database itself refuses a copy that isn't the policy which it names" {
  with_network(net => {
    Network { staff, acme, oslo, lima, .. } = net
    bolt = add_tenant(staff, "bolt", 1)
    (bonn, policy) = (bolt.add_site("Bonn"), policy_json(0))
    expect acme.publish(oslo, policy).status() == 201 and bolt.publish(bonn, policy).status() == 201

    reordered = policy_json(0, "bulk=0 voice=46")
    flawed: [(Str, Text, Text)] = [
      ("Lima", policy_json(1), copied_from(oslo, 2)),
      ("Lima", reordered, copied_from(oslo, 2)),
      ("Lima", policy, copied_from(oslo, 1)),
      ("Lima", policy, copied_from(oslo, 3)),
      ("Lima", policy, copied_from(bonn, 1)),
      ("Lima", policy, copied_from(lima, 1)),
      ("Lima", policy, "\{\}"),
      ("Rome", policy, copied_from(oslo, 2)),
    ]

    for (name, content, original) in flawed {
      expect outcome_of_publishing(name, content, original: original)
        .contains("copy_matches_original")
    }

    expect outcome_of_publishing("Lima", policy, original: copied_from(oslo, 2)) == "saved"
  })
}

// Adds a rollout as another program might, which restores version 1 at Oslo alone.
fn outcome_of_rollout(number: Int, site_count: Int = 1, undoes: Int? = none) -> Text {
  outcome_of("""
    with raised as (
      update site set version = version + 1, expedited_kbps = 600 where name = 'Oslo' returning *),
    added as (
      insert into rollout (tenant_id, number, undoes, site_count, reserved_kbps, published_by)
      select tenant_id, {number}, {undoes}, {site_count}, 1000, 'psql' from raised
      on conflict do nothing)
    insert into policy_version
      (tenant_id, site_id, version, policy, restored_from, rollout, rollout_place, published_by)
    select v.tenant_id, v.site_id, raised.version, v.policy, 1, {number}, {site_count - 1}, 'psql'
    from raised join policy_version v on v.site_id = raised.id and v.version = 1
    """)
}

test "the database itself keeps rollouts whole and in order, and an undo away from later work" {
  with_network(net => {
    expect net.acme.roll_out([to_kbps(net.oslo, 1)]).status() == 201
    expect outcome_of("update rollout set comment = 'x'").contains("rollout_never_changes")
    expect outcome_of("delete from rollout").contains("policy_version_tenant_id_rollout_fkey")
    expect outcome_of_rollout(3).contains("rollouts_have_no_gaps")
    expect outcome_of_rollout(2, site_count: 2).contains("rollout_is_whole")
    expect outcome_of_rollout(1, site_count: 2).contains("version_has_a_place")
    expect outcome_of_rollout(2, undoes: 1) == "saved"
    expect outcome_of_rollout(3, undoes: 1).contains("undo_replaces_only_its_own")
    expect outcome_of_rollout(3, undoes: 2).contains("undo_replaces_only_its_own")
  })
}
