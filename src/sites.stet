// The routes for a tenant's sites.
import error
import json { Json }
import sql { Row }
import server/db { Page, Tx }
import server/http { Created }
import server/owned
import server/row
import server/row_ids { Id }
import server/verbs { Verbs }
import ./access { Admin, Sites }
import ./allocation
import ./units { Name }

pub fn add_routes(edit router: http.Router<Text>) {
  router.change("POST /tenants/:tenant/sites", add_site)
  router.query("GET /tenants/:tenant/sites", list_sites)
  router.query("GET /tenants/:tenant/sites/:site", show_site)
}

data Site is Row {
  id: Id<Sites>,
  name: Text,
  version: Int,
  expedited_kbps: Int,
  created_at: Moment = Moment.epoch(),
}

Site is Json { skip created_at }  // It only orders the list.
Site is row_ids.Searchable { skip created_at }

data NewSite is Json { name: Name }

fn add_site(admin: Admin, edit tx: Tx, new: NewSite) -> Created<Site> {
  id = units.new_id()
  _ = allocation.update_sites(edit tx, admin, current => current.add_site(id, new.name))
  Created(row.required(tx.find<Site>(admin.sites(), id)))
}

fn list_sites(admin: Admin, edit tx: Tx, paging: owned.Wanted<100>) -> Page<Site> {
  tx.page<Site>(admin.sites(), "created_at, id", paging.page())
}

fn show_site(admin: Admin, edit tx: Tx, site: Int) -> Site {
  error.found(tx.find<Site>(admin.sites(), site))
}
