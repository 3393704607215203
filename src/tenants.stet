// The routes for tenants and their contracts.
import error
import json { Json }
import sql { Row }
import server/db { Page, Tx }
import server/http { Created, MaybeStaff, Staff }
import server/owned
import server/row_ids { Id }
import server/verbs { Verbs }
import ./access { Tenants }
import ./allocation
import ./units { Kbps, Name }

pub fn add_routes(edit router: http.Router<Text>) {
  router.change("POST /tenants", add_tenant)
  router.read("GET /tenants", list_tenants)
  router.query("GET /tenants/:tenant", show_tenant)
  router.change("PUT /tenants/:tenant/contract", set_contract)
}

data Tenant is Row {
  id: Id<Tenants>,
  name: Text,
  contract_kbps: Kbps,
  created_at: Moment = Moment.epoch(),
}

Tenant is Json { skip created_at }  // It only orders the list.
Tenant is row_ids.Searchable { skip created_at }

data NewTenant is Json { name: Name, contract_kbps: Kbps }

fn add_tenant(staff: Staff<Text>, edit tx: Tx, new: NewTenant) -> Created<Tenant> {
  added = tx.execute_one<Tenant>("""
    insert into {access.tenants_for_staff(staff)} (id, name, contract_kbps)
    values ({units.new_id()}, {new.name}, {new.contract_kbps})
    on conflict (name) do nothing returning *
    """)

  Created(added else fail error.conflict("another tenant has that name", code: "name_taken"))
}

fn list_tenants(user: MaybeStaff<Text>, paging: owned.Wanted<100>) -> Page<Tenant> {
  db.page<Tenant>(access.visible_tenants(user), "created_at, id", paging.page())
}

data Usage is Json, Row { id: Int, name: Text, contract_kbps: Kbps, reserved_kbps: Kbps }

fn show_tenant(user: MaybeStaff<Text>, edit tx: Tx, tenant: Int) -> Usage {
  sites = access.visible_sites(edit tx, user, tenant)
  error.found(tx.one<Usage>("""
    select *, (select coalesce(sum(expedited_kbps), 0)::bigint from {sites}) as reserved_kbps
    from {access.visible_tenants(user)} where id = {tenant}
    """))
}

data NewContract is Json { contract_kbps: Kbps }

fn set_contract(staff: Staff<Text>, edit tx: Tx, tenant: Int, new: NewContract) {
  allocation.update_contract(edit tx, staff, tenant, new.contract_kbps)
}
