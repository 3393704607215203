// Removing admins, staff and owners, and what ends with their accounts.
import tasks
import server/scenarios { TestClient, move_clock }
import /src/main { password_of, restart_with_owner, with_server }
import ./helpers/bodies { named }
import ./helpers/other_program { outcome_of }
import ./helpers/people { accept, account_id, has_ended, log_in, remove, try_join, try_log_in }
import ./helpers/replies { admins_in, listed, refusal_in }
import ./helpers/test_tenant { add_admin, add_tenant, post_tenant }

with main

test "staff dismiss an admin by removing their account" {
  with_server(() => {
    staff = log_in("owner")
    acme = add_tenant(staff, "acme", 500)
    id = staff.get("{acme.path}/admins").text_at("items.0.id")
    expect staff.delete("/accounts/{id}").status() == 204
    expect acme.admin.get(acme.path).status() == 401
    expect staff.get("{acme.path}/admins").int_at("items.size") == 0
  })
}

test "removing an account ends its invitation" {
  with_server(() => {
    staff = log_in("owner")
    invitation = staff.post("{add_tenant(staff, "acme", 500).path}/admins", named("cy"))
    expect staff.delete("/accounts/{invitation.text_at("id")}").status() == 204
    expect try_join(invitation.text_at("code"), password_of("cy")).status() == 403
  })
}

test "removing a staff member ends the invitations that they made" {
  with_server(() => {
    owner = log_in("owner")
    hiring = owner.post("/staff", named("sam"))
    sam = accept(hiring)
    acme = add_tenant(sam, "acme", 500)
    kept = sam.post("{acme.path}/admins", named("cy"))
    expect owner.delete("/accounts/{hiring.text_at("id")}").status() == 204
    expect try_join(kept.text_at("code"), password_of("cy")).status() == 403
    expect try_log_in("cy", password_of("cy")).status() == 401

    // An admin who had joined stays, and the other can be invited again.
    expect acme.admin.get(acme.path).status() == 200
    expect add_admin(owner, acme.path, "cy").get(acme.path).status() == 200
  })
}

test "a staff invitation ends even if its inviter is deleted by hand" {
  with_server(() => {
    kept = log_in("owner").post("/staff", named("spare"))
    expect outcome_of("delete from st_member where name = 'owner'") == "saved"
    expect has_ended(kept.text_at("code"))
  })
}

test "an invitation that's made while its inviter is being removed lets nobody in" {
  with_server(() => {
    owner = log_in("owner")
    jobs: List<Text> = ["/staff", "/tenants/{post_tenant(owner, "acme", 1).int_at("id")}/admins"]
    restart_with_owner("olga")
    (olga, leaver) = (log_in("olga"), "/accounts/{account_id("owner")}")
    (invitations, removal) = tasks.all(
      () => tasks.map_index(8, at => owner.post(jobs[at % 2], named("pat{at}"))),
      () => olga.delete(leaver),
    )

    expect removal.status() == 204
    for invitation in invitations {
      expect invitation.status() == 401 or has_ended(invitation.text_at("code"))
    }
  })
}

// ## Owners

fn owners_seen_by(staff: TestClient) -> List<Text> {
  roles = listed(staff, "/accounts", "role")
  var owners = List<Text>()
  for at, name in listed(staff, "/accounts", "name") {
    if roles[at] == "2" { owners.push(name) }
  }

  owners
}

test "an owner is replaced, and whoever has left has no way in" {
  with_server(() => {
    owner = log_in("owner")
    [acme, beta] = ["Acme", "Beta"].map(
      name => "/tenants/{post_tenant(owner, name, 1).int_at("id")}"
    ) else panic("there are two")
    sam = accept(owner.post("/staff", named("sam")))
    spare = owner.post("/staff", named("spare"))
    (ann, bob) = (add_admin(owner, acme, "ann"), add_admin(owner, beta, "bob"))
    restart_with_owner("olga")
    olga = log_in("olga")
    for (client, name) in [(owner, "olga"), (olga, "olga"), (sam, "owner")] {
      expect refusal_in(remove(client, name)) == "403 outranked"
    }

    // The new owner removes the old one, and those who have joined stay.
    hiring = olga.post("/staff", named("tess"))
    expect remove(olga, "owner").status() == 204
    expect owner.get("/tenants").status() == 401
    expect try_log_in("owner", password_of("owner")).status() == 401
    expect sam.get("/tenants").status() == 200 and ann.get("/tenants").status() == 200
    restart_with_owner("owner")
    expect try_log_in("owner", password_of("owner")).status() == 401
    expect owners_seen_by(olga) == ["olga"]

    // The old owner's invitation has ended, and the new one's hasn't.
    expect has_ended(spare.text_at("code"))
    tess = accept(hiring)
    expect accept(olga.post("/staff", named("spare"))).get("/tenants").int_at("items.size") == 2

    // An admin sees what staff do about who may publish, and who let them in.
    admins = "{acme}/admins"
    (alias, carl) = (add_admin(sam, acme, "alias"), sam.post(admins, named("carl")))
    expect admins_in(ann.get(admins))
      == ["alias false sam false", "ann false owner true", "carl true sam false"]
    expect ann.get(admins).body == olga.get(admins).body

    // A new Sam doesn't stand in for the one who left.
    expect remove(olga, "sam").status() == 204
    _ = accept(olga.post("/staff", named("sam")))
    expect admins_in(ann.get(admins))
      == ["alias false sam true", "ann false owner true", "carl true sam true"]
    expect has_ended(carl.text_at("code"))
    expect tess.post(admins, named("carl")).status() == 201
    expect admins_in(ann.get(admins))[2] == "carl true tess false"

    // Other tenants learn nothing, and only staff change the list.
    expect bob.get(admins).status() == 404
    expect bob.get(admins).body == bob.get("/tenants/99/admins").body
    expect ann.post(admins, named("dee")).status() == 403 and remove(ann, "alias").status() == 403
    expect remove(tess, "alias").status() == 204
    expect listed(ann, admins, "name") == ["ann", "carl"]
    expect alias.get("/tenants").status() == 401
  })
}

test "an owner who is added while the clock is behind is still the newest" {
  with_server(() => {
    move_clock(-1h)
    restart_with_owner("olga")
    expect refusal_in(remove(log_in("owner"), "olga")) == "403 outranked"
    expect remove(log_in("olga"), "owner").status() == 204
  })
}

test "owners who all remove each other at once leave the newest" {
  with_server(() => {
    names: List<Text> = ["owner", "olga", "otto"]
    for name in names[1..] { restart_with_owner(name) }
    (owners, ids) = (names.map(name => log_in(name)), names.map(name => account_id(name)))
    statuses = tasks.map_index(9, at => owners[at / 3].delete("/accounts/{ids[at % 3]}").status())
    expect statuses.count(status => status == 204) == 2 and statuses.all(status => status < 500)
    expect owners_seen_by(owners[2]) == ["otto"]
  })
}
