// Invitations, sessions and passwords.
import tasks
import server/scenarios { move_clock }
import /src/main { password_of, with_server }
import ./helpers/bodies { named }
import ./helpers/network { with_one_site }
import ./helpers/people { accept, change_password, has_ended, log_in, try_join, try_log_in }
import ./helpers/test_tenant { post_tenant }

with main

test "an invitation works once, and inviting again ends the last code" {
  with_server(() => {
    owner = log_in("owner")
    (first, second) = (owner.post("/staff", named("sam")), owner.post("/staff", named("sam")))
    expect try_join(first.text_at("code"), password_of("sam")).status() == 403
    expect post_tenant(accept(second), "acme", 1).status() == 201
    expect try_join(second.text_at("code"), "a thief's password").status() == 403
    expect owner.post("/staff", named("sam")).status() == 409
  })
}

test "an invitation that's sent again gets a new code, even with the same idempotency key" {
  with_one_site(one => {
    staff = one.staff.with_header("idempotency-key", "k")
    invitations = List.filled_by(2, _ => staff.post("{one.acme.path}/admins", named("cy")))
    expect invitations.all(invitation => invitation.status() == 201)
    expect has_ended(invitations[0].text_at("code"))
    expect try_join(invitations[1].text_at("code"), password_of("cy")).status() == 204
  })
}

test "an invitation lasts a week" {
  with_server(() => {
    owner = log_in("owner")
    (early, late) = (owner.post("/staff", named("sam")), owner.post("/staff", named("sue")))
    move_clock(167h)
    expect try_join(early.text_at("code"), password_of("sam")).status() == 204
    move_clock(2h)
    expect try_join(late.text_at("code"), password_of("sue")).status() == 403
  })
}

test "a name that's invited for one job can't be invited for another" {
  with_server(() => {
    owner = log_in("owner")
    ids = ["acme", "bolt"].map(name => post_tenant(owner, name, 1).int_at("id"))
    jobs: List<Text> = ["/staff", "/tenants/{ids[0]}/admins", "/tenants/{ids[1]}/admins"]
    for at, job in jobs {
      invitation = owner.post(job, named("pat{at}"))
      for other in jobs {
        if other != job { expect owner.post(other, named("pat{at}")).status() == 409 }
      }

      expect accept(invitation).get("/tenants").int_at("items.size") == if at == 0 { 2 } else { 1 }
    }

    statuses = tasks.map_index(3, at => owner.post(jobs[at], named("lee")).status())
    expect statuses.sorted() == [201, 409, 409]
  })
}

test "only the owner adds and removes staff" {
  with_server(() => {
    owner = log_in("owner")
    invitation = owner.post("/staff", named("sam"))
    sam = accept(invitation)
    expect sam.post("/staff", named("sue")).status() == 403

    first_page = sam.get("/accounts?limit=1")
    second_page = sam.get("/accounts?after={first_page.text_at("next")}")
    expect first_page.text_at("items.0.name") == "owner"
    expect second_page.int_at("items.size") == 1 and second_page.text_at("items.0.name") == "sam"
    expect sam.delete("/accounts/{first_page.text_at("items.0.id")}").status() == 403

    expect owner.delete("/accounts/{invitation.text_at("id")}").status() == 204
    expect sam.get("/accounts").status() == 401
  })
}

test "a new password or logging out ends a session" {
  with_server(() => {
    (here, elsewhere) = (log_in("owner"), log_in("owner"))
    renewed = here.with_login(change_password(here, "one that's new"))
    expect elsewhere.get("/accounts").status() == 401
    expect try_log_in("owner", "one that's new").status() == 200
    expect renewed.post("/logout", "").status() == 204
    expect renewed.get("/accounts").status() == 401
  })
}
