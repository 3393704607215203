// What an earlier build saved still works.
import sql
import server/account
import /src/main { password_of, restart_with_owner, with_earlier_database, with_server }
import ./helpers/bodies { named, policy_json, to_kbps }
import ./helpers/network { with_network }
import ./helpers/other_program { outcome_of, outcome_of_publishing }
import ./helpers/people { accept, has_ended, log_in, remove, try_join }
import ./helpers/replies { admins_in, listed, refusal_in }
import ./helpers/test_tenant { TestTenant, add_admin, add_tenant, post_tenant }

with main

test "a database from before ids were random keeps its ids, its order and its history" {
  rows: Sql = """
    insert into tenant (name, contract_kbps) values ('bolt', 5), ('acme', 5);
    with sites as (
      insert into site (tenant_id, name, version, expedited_kbps)
      values (1, 'rome', 0, 0), (1, 'oslo', 1, 2))
    insert into policy_version (tenant_id, site_id, version, policy, published_by)
    values (1, 2, 1, '\{"expedited_kbps":2,"markings":[],"queues":[\{"name":"q","weight":100\}]\}', '')
    """

  with_earlier_database(21, [rows], () => {
    staff = log_in("owner")
    bolt = TestTenant { path: "/tenants/1", admin: add_admin(staff, "/tenants/1", "bolt") }
    _ = post_tenant(staff, "able", 1)
    _ = bolt.add_site("bonn")
    expect listed(staff, "/tenants", "name") == ["bolt", "acme", "able"]
    expect listed(bolt.admin, "/tenants/1/sites", "name") == ["rome", "oslo", "bonn"]

    expect bolt.roll_back("/tenants/1/sites/2", 1).status() == 201
    fetched = bolt.add_router("/tenants/1/sites/2").get("/policy")
    expect fetched.int_at("version") == 2 and fetched.int_at("policy.expedited_kbps") == 2
  })
}

// ## People

// An earlier build saved these rows. It added the owner before Olga, whose row comes first here.
const earlier_owners: Sql = """
  insert into st_member (id, name, login_name, role, stamp) values
    ('m06647cf9f66f77907e56f20391f73bb4', 'olga', 'olga', 2, ''),
    ('m06647cf9f29343ff6b569d1681789569', 'owner', 'owner', 2, '');
  insert into st_added_admin select encode(sha256(name::bytea), 'hex') from st_member
  """

// Starts the server on a database from before it recorded the order of its owners.
fn with_earlier_owners(rows: [Sql], scene: fn()) {
  with_earlier_database(31, [earlier_owners] + rows, () => {
    // A password only matches a hash that was made in the scene.
    for name in ["owner", "olga"] {
      hash = account.hash(password_of(name))
      expect outcome_of("update st_member set stamp = {hash} where name = {name}") == "saved"
    }

    scene()
  })
}

test "owners whom an earlier build added keep their order, and come before a new one" {
  with_earlier_owners([], () => {
    restart_with_owner("otto")
    (owner, olga) = (log_in("owner"), log_in("olga"))
    expect refusal_in(remove(owner, "olga")) == "403 outranked"
    expect refusal_in(remove(olga, "otto")) == "403 outranked"
    expect remove(olga, "owner").status() == 204 and owner.get("/tenants").status() == 401
    expect remove(log_in("otto"), "olga").status() == 204
  })
}

// An earlier build invited Spare and Sue as staff, and didn't record who had asked it to.
const spare_code = "d6f083f34b0fdc57dce505f516e9ca77"

const sue_code = "9ab81895bf92d7ce812614c608349cfb"

const earlier_staff: Sql = """
  insert into st_member (id, name, login_name, role, login, stamp) values
    ('m06647cf9f484b99b92ba3ebca05879cb', 'spare', 'spare', 1, 'invited',
      '2672192ab69bc77f52401105bc261d9382ee4b428f631ab55ab6a5deb0aa2f29'),
    ('m06647cf9f4a38b9833741eb7aa5896d5', 'sue', 'sue', 1, 'invited',
      '3777f7106582e5f66669d7364404c5675c2d2dd7391ed6985f41cbfe51368e8f');
  insert into st_reset_code (member_id, hash, stamp, created_at, expires_at) values
    ('m06647cf9f484b99b92ba3ebca05879cb',
      '7cedbe188a05ac274f703d9348e9417f1791c67c8a3dc5a86f89ccccae3325e4',
      '483d3d4d45af79b5397eb4b3d86e074af1edc3b087257eb1e3b55a0e4eda83e1', now(), now() + '7 days'),
    ('m06647cf9f4a38b9833741eb7aa5896d5',
      'c1138c2ca2971e020fab3ecd8844be1cf39a39a1e5d5d3b08f936d5b4b0a7309',
      '30748f0e5ecdbbef5f0644d45ec6675b767070758b37204534391431e99b4962', now(), now() + '7 days')
  """

test "a staff invitation from an earlier build works until any owner is removed" {
  leaver = each("owner", "olga", "otto")

  // Neither of these is a removed owner: one with capitals in her name, and a start with Sue's
  // name, which added nobody.
  other_starts: Sql = """
    insert into st_member (id, name, login_name, role, stamp) values ('m0', 'Åse B', 'åse b', 2, '');
    insert into st_added_admin values (encode(sha256('Åse b'), 'hex')), (encode(sha256('sue'), 'hex'))
    """

  with_earlier_owners([earlier_staff, other_starts], () => {
    for name in ["otto", "orla"] { restart_with_owner(name) }
    orla = log_in("orla")
    _ = accept(orla.post("/staff", named("sam")))
    expect remove(orla, "sam").status() == 204
    expect try_join(sue_code, password_of("sue")).status() == 204

    expect remove(orla, leaver).status() == 204
    expect has_ended(spare_code)
    for staff in [log_in("sue"), accept(orla.post("/staff", named("spare")))] {
      expect staff.get("/accounts").status() == 200
    }
  })
}

test "a staff invitation from an earlier build ends if an owner was deleted before the upgrade" {
  deletion: Sql = "delete from st_member where name = 'owner'"
  with_earlier_owners([earlier_staff, deletion], () => {
    expect has_ended(spare_code)
    expect accept(log_in("olga").post("/staff", named("spare"))).get("/accounts").status() == 200
  })
}

test "admins from an earlier build show their inviter, unless that was already gone" {
  earlier_admins: Sql = """
    insert into tenant (name, contract_kbps) values ('acme', 1);
    insert into st_member (id, name, login_name, login, stamp) values
      ('m1', 'ann', 'ann', 'password', ''), ('m2', 'carl', 'carl', 'invited', ''),
      ('m3', 'dee', 'dee', 'password', ''), ('m4', 'eve', 'eve', 'invited', '');
    insert into tenant_admin (account_id, tenant_id) select id, 1 from st_member where role = 0;
    update tenant_admin set invited_by = (select id from st_member where name = 'owner')
    where account_id in ('m1', 'm2')
    """

  with_earlier_owners([earlier_admins], () => {
    (olga, admins) = (log_in("olga"), "/tenants/1/admins")
    expect admins_in(olga.get(admins))
      == ["ann false owner false", "carl true owner false", "dee false - true", "eve true - true"]

    expect remove(olga, "owner").status() == 204
    expect admins_in(add_admin(olga, "/tenants/1", "eve").get(admins)) == [
      "ann false owner true",
      "carl true owner true",
      "dee false - true",
      "eve false olga false",
    ]
  })
}

// ## Names with an invisible character, which are now refused

test "a policy that was saved with an invisible character can still be fetched and restored" {
  with_server(() => {
    acme = add_tenant(log_in("owner"), "acme", 500)
    oslo = acme.add_site("oslo")
    saved = policy_json(1, "voice=46 bulk\u{200b}=0", "voice=30 rest\u{a0}=70")
    expect outcome_of_publishing("oslo", saved) == "saved"
    expect acme.roll_back(oslo, 1).status() == 201
    for reply in [acme.add_router(oslo).get("/policy"), acme.admin.get("{oslo}/versions/1")] {
      expect reply.text_at("policy.markings.1.class") == "bulk\u{200b}"
      expect reply.text_at("policy.queues.1.name") == "rest\u{a0}"
    }
  })
}

test "a rollout keeps names that were saved with an invisible character" {
  with_network(net => {
    saved = policy_json(0, "voice\u{200b}=46")
    expect outcome_of_publishing("Lima", saved) == "saved"
    expect net.acme.roll_out([to_kbps(net.lima, 0)]).status() == 201
    expect net.acme.undo(1).status() == 201
    expect net.routers[net.lima].get("/policy").text_at("policy.markings.0.class")
      == "voice\u{200b}"
  })
}

test "a copy keeps names that were saved with an invisible character, and may reserve nothing" {
  with_network(net => {
    expect outcome_of_publishing("Lima", policy_json(0, "voice\u{200b}=46")) == "saved"
    bergen = net.acme.added(net.acme.copy_site("Bergen", net.lima), 1, 0)
    expect net.acme.add_router(bergen).get("/policy").text_at("policy.markings.0.class")
      == "voice\u{200b}"
  })
}
