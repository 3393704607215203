// Who is calling, and which rows they may reach. A statement takes each table from one of these
// functions, and the library adds the owner's condition, so a handler can't forget it.
import sql
import server/auth
import server/http { Staff }
import server/members_sql
import server/row_ids
import server/tables
import server/verbs
import ./database { accounts }

// ## Callers

// An account's role. Staff work for the provider, and the owner is the first of them.
pub const staff_role = 1
pub const owner_role = 2

pub fn sign_in(request: http.SignInRequest) -> auth.SignIn<Text> {
  members_sql.identify_caller(request, accounts)
}

pub check Owner { pub readonly staff: Staff<Text> }

pub Owner is verbs.Caller<Text> {
  checks = ["owner"]
  role = owner_role
  fn admit(take by: Staff<Text>, _given: (), edit _tx: verbs.NoDatabase) -> Owner {
    Owner { staff: by }
  }
}

// ## Tables

pub type Customer {}
pub Customer is auth.TenantKind { name = "tenant" }

pub type Tenants {}

Tenants is tables.OfTenant {
  Tenant = Customer
  name = "tenant"
  tenant_column = "id"
}

pub Tenants is row_ids.Table {
  Key = Int
  fn column() -> row_ids.Column { Tenants.whole().ids_in("id") }
}

pub fn tenants_for_staff(staff: Staff<Text>) -> sql.Writable<Tenants, sql.Everyone> {
  Tenants.whole().for_staff(staff)
}
