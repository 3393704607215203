// The server against a plain roster of who may get in, which uses none of the server's code.
import server/scenarios { TestClient, as_user, start }
import /src/main { owner_settings, with_first_owner }
import ./helpers/bodies { named, policy_json }
import ./helpers/people { has_ended, try_join, try_log_in }
import ./helpers/replies { admins_in }
import ./helpers/test_tenant { TestTenant, post_tenant }

with main

type TenantIndex = Int where 0 <= it <= 1
type Job = owner | staff | admin(TenantIndex)
type Post = staff | admin(TenantIndex)

// Each job has only a few names, so that they're often used again.
type NameIndex = Int where 0 <= it <= 2

// A place among all the people so far, which wraps around.
type Who = Int where 0 <= it <= 15

data Inviting { inviter: Who, post: Post, name: NameIndex, joins: Bool }
type Move = start_as(NameIndex) | invite(Inviting) | join(Who) | remove(Who, Who)
type Moves = List<Move> where it.size <= 16

data Invited { inviter: Int, code: Text }

// They have a session once they've joined. An owner was never invited.
data Person {
  id: Text,
  name: Text,
  job: Job,
  invited: Invited? = none,
  session: TestClient? = none,
  has_left: Bool = false,
}

// Everyone who has ever had an account, in the order that they were added.
data Roster { tenants: List<Text> = [], sites: List<Text> = [], people: List<Person> = [] }

// Someone who takes over a name has a password of their own.
fn password_at(place: Int) -> Text { "password number {place}" }

fn Roster.start_as(edit self, name: Text) {
  place = @people.find_where(person => person.name == name) else @people.size
  start(owner_settings(name, password_at(place)))
  if place < @people.size { return }
  login = try_log_in(name, password_at(place))
  session = as_user(name).with_login(login)
  @people.push(Person { id: login.text_at("id"), name, job: :owner, session })
}

fn Roster.invite(edit self, inviting: Inviting) {
  inviter_place = inviting.inviter % @people.size
  inviter = @people[inviter_place]
  (path, name, job, may) = match inviting.post {
    :staff => (Text("/staff"), "staff{inviting.name}", Job.staff, inviter.job is :owner)
    :admin(tenant) => (
      "{@tenants[tenant]}/admins",
      "admin{tenant}{inviting.name}",
      Job.admin(tenant),
      inviter.job is :owner | :staff,
    )
  }

  reply = (inviter.session else return).post(path, named(name))
  place =
    @people.find_where(person => person.name == name and not person.has_left) else @people.size
  is_taken = @people.get(place)?.session is not none
  expect reply.status()
    == if inviter.has_left { 401 } else if not may { 403 } else if is_taken { 409 } else { 201 }
  if reply.status() != 201 { return }

  if place == @people.size { @people.push(Person { id: reply.text_at("id"), name, job }) }
  if @people[place].invited is some(earlier) { expect has_ended(earlier.code) }
  @people[place].invited = Invited { inviter: inviter_place, code: reply.text_at("code") }
  if inviting.joins { @join(place) }
}

fn Roster.may_join(self, person: Person) -> Bool {
  person.invited is some(invited)
    and person.session is none
    and not person.has_left
    and not @people[invited.inviter].has_left
}

fn Roster.join(edit self, place: Int) {
  person = @people[place]
  code = person.invited?.code else return
  if not @may_join(person) {
    expect has_ended(code)
    return
  }

  expect try_join(code, password_at(place)).status() == 204
  login = try_log_in(person.name, password_at(place))
  @people[place].session = as_user(person.name).with_login(login)
}

fn Roster.remove(edit self, remover: Int, leaver: Int) {
  may = match (@people[remover].job, @people[leaver].job) {
    (:owner, :owner) => leaver < remover
    (:owner, _) | (:staff, :admin(_)) => true
    else => false
  }

  status = (@people[remover].session else return).delete("/accounts/{@people[leaver].id}").status()
  expect status
    == if @people[remover].has_left {
      401
    } else if @people[leaver].has_left and @people[remover].job is :owner | :staff {
      404
    } else if may {
      204
    } else {
      403
    }

  if status == 204 { @people[leaver].has_left = true }
}

// Those who have left can't get in, everyone else can, and the newest owner is among them.
fn Roster.check(self) {
  newest = @people.last_where(person => person.job is :owner) else panic("there's an owner")
  owner = newest.session else panic("an owner has joined")
  accounts = owner.get("/accounts")
  expect List.filled_by(accounts.int_at("items.size"), at => accounts.text_at("items.{at}.id"))
    == @people.filter(person => not person.has_left).map(person => person.id)

  for place, person in @people {
    if person.invited is some(invited) and not @may_join(person) { expect has_ended(invited.code) }
    session = person.session else continue
    expect session.get("/tenants").status() == if person.has_left { 401 } else { 200 }
    if person.has_left {
      expect try_log_in(person.name, password_at(place)).status() == 401
    }
  }

  for tenant in [0, 1] { @check_admins(tenant, owner) }
}

fn Roster.check_admins(self, tenant: TenantIndex, staff: TestClient) {
  path = "{@tenants[tenant]}/admins"
  list = staff.get(path)
  admins = @people.filter(person => person.job == :admin(tenant) and not person.has_left)
  expect admins_in(list) == admins.sorted_by(admin => admin.name).map(admin => {
    inviter = @people[admin.invited?.inviter else panic("an admin was invited")]
    "{admin.name} {admin.session is none} {inviter.name} {inviter.has_left}"
  })

  for person in @people {
    session = person.session else continue
    can_publish = session.post("{@sites[tenant]}/versions", policy_json(0)).status() == 201
    expect can_publish == list.contains(person.id)
    if person.has_left { continue }

    is_outsider = person.job is :admin(own) and own != tenant
    (seen, expected) =
      (session.get(path), if is_outsider { session.get("/tenants/99/admins") } else { list })
    expect seen.status() == if is_outsider { 404 } else { 200 }
    expect seen.body == expected.body
  }
}

fn Roster.make(edit self, move: Move) {
  match move {
    :start_as(name) => @start_as("owner{name}")
    :invite(inviting) => @invite(inviting)
    :join(who) => @join(who % @people.size)
    :remove(remover, leaver) => @remove(remover % @people.size, leaver % @people.size)
  }
}

// Two owners each add a member of staff, who each add an admin, and then there's a third owner. The
// first four also leave invitations unused.
const opening_moves: List<Move> = [
  :start_as(1),
  :invite(Inviting { inviter: 0, post: :staff, name: 0, joins: true }),
  :invite(Inviting { inviter: 1, post: :staff, name: 1, joins: true }),
  :invite(Inviting { inviter: 2, post: :admin(0), name: 0, joins: true }),
  :invite(Inviting { inviter: 3, post: :admin(1), name: 0, joins: true }),
  :start_as(2),
  :invite(Inviting { inviter: 0, post: :staff, name: 2, joins: false }),
  :invite(Inviting { inviter: 1, post: :admin(0), name: 1, joins: false }),
  :invite(Inviting { inviter: 2, post: :admin(0), name: 2, joins: false }),
  :invite(Inviting { inviter: 3, post: :admin(1), name: 1, joins: false }),
]

fn with_roster(scene: fn(edit Roster)) {
  with_first_owner("owner0", password_at(0), () => {
    var roster = Roster {}
    roster.start_as("owner0")
    owner = roster.people[0].session else panic("an owner has joined")
    for name in ["acme", "bolt"] {
      roster.tenants.push("/tenants/{post_tenant(owner, name, 1).int_at("id")}")
    }

    for move in opening_moves { roster.make(move) }
    for at, path in roster.tenants {
      admin = roster.people[4 + at].session else panic("the first admins have joined")
      roster.sites.push(TestTenant { path, admin }.add_site("oslo"))
    }

    scene(edit roster)
  })
}

test "the server agrees with a plain roster of who may get in" (moves: Moves) {
  set_time_limit(5m)
  with_roster(
    roster => for move in moves {
      roster.make(move)
      roster.check()
    }
  )
}

test "the server agrees with the roster when anyone tries to remove everyone" {
  set_time_limit(2m)
  remover = each(0..7)
  with_roster(roster => {
    for leaver in 0..7 { roster.remove(remover, leaver) }
    for name in ["owner0", "owner1"] { roster.start_as(name) }
    for invitee in 7..11 { roster.join(invitee) }
    roster.check()
  })
}

test "the server agrees with the roster when a name is invited twice, and either inviter leaves" {
  set_time_limit(2m)
  (post, leaver) = (each(Post.staff, Post.admin(1)), each(0, 1))
  with_roster(roster => {
    for inviter in [0, 1] {
      roster.invite(Inviting { inviter, post, name: 2, joins: false })
    }

    roster.remove(6, leaver)
    for invitee in 0..roster.people.size { roster.join(invitee) }
    roster.check()
  })
}
