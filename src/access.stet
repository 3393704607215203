// Who is calling, and which rows they may reach. A statement takes each table from one of these
// functions, and the library adds the owner's condition, so a handler can't forget it.
import error
import json
import sql { Row }
import server/api_keys_sql
import server/auth
import server/db { Tx }
import server/db_group
import server/http { MaybeStaff, SignedIn, Staff }
import server/members_sql
import server/owned
import server/row_ids
import server/tables
import server/verbs
import ./database { accounts }
import ./policy { Policy }

// ## Callers

// An account's role. Staff work for the provider, and an owner is one whom the server added.
pub const staff_role = 1
pub const owner_role = 2

// A router's key signs in as the kind "device", which a route refuses unless it lists that kind.
pub fn sign_in(request: http.SignInRequest) -> auth.SignIn<Text> {
  person = members_sql.identify_caller(request, accounts)
  if person is not :unknown { return person }
  api_keys_sql.by_api_key(request.bearer(), members_sql.account_of)
}

pub check Owner { pub readonly staff: Staff<Text> }

pub Owner is verbs.Caller<Text> {
  checks = ["owner"]
  role = owner_role
  fn admit(take by: Staff<Text>, _given: (), edit _tx: verbs.NoDatabase) -> Owner {
    Owner { staff: by }
  }
}

// An admin of the tenant in the path. Anyone else gets 404. A change holds the tenant's lock.
pub check Admin { tenant: owned.TenantOf<Customer>, pub readonly account: SignedIn<Text> }

data InTenant { tenant: Int }

pub Admin is verbs.Caller<Text> {
  checks = ["tenant admin"]
  fn admit(take by: SignedIn<Text>, given: InTenant, edit tx: Tx) -> Admin {
    (tenant, _) = Admins.admit_in(edit tx, by.owner(), "{given.tenant}")
    Admin { tenant, account: by }
  }
}

// ## Tables

pub type Customer {}
pub Customer is auth.TenantKind { name = "tenant" }

pub type Tenants {}

Tenants is tables.OfTenant {
  Tenant = Customer
  name = "tenant"
  tenant_column = "id"
}

pub Tenants is row_ids.Table {
  Key = Int
  fn column() -> row_ids.Column { Tenants.whole().ids_in("id") }
}

pub type Admins {}
data Seat is Row { account_id: Text }

Admins is tables.OfTenant {
  Tenant = Customer
  name = "tenant_admin"
  tenant_column = "tenant_id"
  may_cross = ["account_id"]
}

Admins is tables.Admits {
  Row = Seat
  member_column = "account_id"
}

pub type Sites {}

Sites is tables.OfTenant {
  Tenant = Customer
  name = "site"
  tenant_column = "tenant_id"
}

pub Sites is row_ids.Table {
  Key = Int
  fn column() -> row_ids.Column { Sites.whole().ids_in("id") }
}

pub type Versions {}

Versions is tables.OfTenant {
  Tenant = Customer
  name = "policy_version"
  tenant_column = "tenant_id"
}

pub Versions is row_ids.Table {
  fn column() -> row_ids.Column { Versions.whole().ids_in("id") }
}

pub type Rollouts {}

Rollouts is tables.OfTenant {
  Tenant = Customer
  name = "rollout"
  tenant_column = "tenant_id"
}

// The owners, oldest first. A removed one leaves a row with no id.
pub type Succession {}
Succession is tables.Shared { name = "succession" }

// Which owner last invited each member of staff, or null once that owner is removed. An admin's
// inviter is in `Admins`.
pub type StaffInvitations {}
StaffInvitations is tables.Shared { name = "staff_invitation" }

fn allocation_key(tenant: owned.TenantOf<Customer>) -> db_group.Key {
  db_group.owned_tables(Tenants.writable(tenant)).with_table(Sites.writable(tenant)).key([])
}

// ## Whom an account works for

// Whoever isn't a tenant's admin is staff. Knowing a team gives no access to its rows.
pub type Team = staff | admins_of(Int)

data Employer is Row { tenant_id: Int }

fn team_from(employer: Employer?) -> Team {
  if employer is some(found) { :admins_of(found.tenant_id) } else { :staff }
}

pub fn team_of(account: Str) -> Team {
  team_from(Admins.whole().any_owner_lookup<Employer>("account_id", account))
}

// The same, in a transaction of staff's.
pub fn team_of_in(edit tx: Tx, staff: Staff<Text>, account: Str) -> Team {
  team_from(
    tx.one<Employer>(
      "select tenant_id from {Admins.whole().for_staff(staff)} where account_id = {account}"
    )
  )
}

// ## What's reached without a caller
// Nobody is signed in as the server starts, or as someone joins. So these ask for no caller, and
// package.stet says which file may use each.

pub fn succession() -> sql.Writable<Succession, sql.Everyone> { Succession.rows() }

pub fn staff_invitations() -> sql.Writable<StaffInvitations, sql.Everyone> {
  StaffInvitations.rows()
}

// Returns just this account's row among its tenant's admins, or none for staff.
pub fn row_of_admin(edit tx: Tx, account: Str) -> sql.Writable<Admins>? {
  tenant = try owned.owner_by_row_in(edit tx, Admins.whole(), "account_id", account)
  Admins.writable(tenant).where("account_id = {account}")
}

// ## What admins reach

pub fn Admin.allocation_key(self) -> db_group.Key { allocation_key(@tenant) }

pub fn Admin.sites(self) -> sql.Rows<Sites> { Sites.readable(@tenant) }

// Fails with 404 unless this is one of the tenant's sites.
pub fn Admin.check_site(self, edit tx: Tx, site: Int) {
  claim if succeeds { last Tx.one<Int> returned some(_) }

  _ = error.found(tx.one<Int>("select id from {@sites()} where id = {site}"))
}

// To the library, all of a site's routers are one device, whose id is the site's.
pub fn Admin.device_id(self, edit tx: Tx, site: Int) -> Text {
  claim if succeeds {
    Admin.check_site(self, _, site) returned _ and result.to_int() == site
  }

  @check_site(edit tx, site)
  "{site}"
}

pub fn Admin.versions(self) -> sql.Writable<Versions> { Versions.writable(@tenant) }

pub fn Admin.rollouts(self) -> sql.Writable<Rollouts> { Rollouts.writable(@tenant) }

// ## What routers reach

pub data RouterVersion is Row { id: Text, site_id: Int, version: Int, policy: json.AsText<Policy> }

// The site that a router's key belongs to.
pub check RouterSite { pub readonly id: Int }

pub fn site_of_router(caller: SignedIn<Text>) -> RouterSite {
  // The site comes from the key alone, and never from the request.
  claim if succeeds {
    any api_keys_sql.device_of(asked) returned device {
      identical(asked, caller) and device.to_int() == result.id
    }
  }

  RouterSite {
    id: api_keys_sql.device_of(caller).to_int() else panic("a device's id is its site's"),
  }
}

pub fn RouterSite.versions(self) -> sql.Rows<RouterVersion> {
  Versions.whole().any_owner_read<RouterVersion>("site_id = {@id}")
}

// ## What staff reach

pub fn tenants_for_staff(staff: Staff<Text>) -> sql.Writable<Tenants, sql.Everyone> {
  Tenants.whole().for_staff(staff)
}

fn tenant_for_staff(edit tx: Tx, _staff: Staff<Text>, id: Int) -> owned.TenantOf<Customer> {
  tenant = error.found(owned.owner_by_row_in(edit tx, Tenants.whole(), "id", id))
  tx.lock(tenant)
  tenant
}

pub fn allocation_key_for_staff(edit tx: Tx, staff: Staff<Text>, tenant: Int) -> db_group.Key {
  allocation_key(tenant_for_staff(edit tx, staff, tenant))
}

pub fn admins_for_staff(edit tx: Tx, staff: Staff<Text>, tenant: Int) -> sql.Writable<Admins> {
  tables.any_owner_references<Admins>()  // An account has no tenant until a row here gives it one.
  Admins.writable(tenant_for_staff(edit tx, staff, tenant))
}

// ## What both staff and admins reach

// Staff see every tenant, and an admin only their own.
pub fn visible_tenants(user: MaybeStaff<Text>) -> sql.Rows<Tenants> {
  if user.staff is some(staff) { return tenants_for_staff(staff).read_only() }
  Tenants.readable_in(Admins.tenants_of(user.caller.owner()))
}

// Fails with 404 if there's no such tenant, or the caller is another's admin.
fn visible_tenant(edit tx: Tx, user: MaybeStaff<Text>, id: Int) -> owned.TenantOf<Customer> {
  if user.staff is some(staff) { return tenant_for_staff(edit tx, staff, id) }
  Admins.admit_in(edit tx, user.caller.owner(), "{id}").0
}

pub fn visible_sites(edit tx: Tx, user: MaybeStaff<Text>, tenant: Int) -> sql.Rows<Sites> {
  Sites.readable(visible_tenant(edit tx, user, tenant))
}

pub fn visible_admins(edit tx: Tx, user: MaybeStaff<Text>, tenant: Int) -> sql.Rows<Admins> {
  Admins.readable(visible_tenant(edit tx, user, tenant))
}
