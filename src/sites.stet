// The routes for a tenant's sites.
import error
import json { Json }
import sql { Row }
import server/db { Page, Tx }
import server/http { Created }
import server/owned
import server/row
import server/row_ids { Id }
import server/verbs { Verbs }
import ./access { Admin, Sites }
import ./allocation { Allocation }
import ./units { Name }
import ./versions { Original }

pub fn add_routes(edit router: http.Router<Text>) {
  router.change("POST /tenants/:tenant/sites", add_site)
  router.query("GET /tenants/:tenant/sites", list_sites)
  router.query("GET /tenants/:tenant/sites/:site", show_site)
}

data Site is Row {
  id: Id<Sites>,
  name: Text,
  version: Int,
  expedited_kbps: Int,
  created_at: Moment = Moment.epoch(),
}

Site is Json { skip created_at }  // It only orders the list.
Site is row_ids.Searchable { skip created_at }

data NewSite is Json { name: Name, copy_from: Int? }

fn add_site(admin: Admin, edit tx: Tx, new: NewSite) -> Created<Site> {
  // A copy goes to the site that was just added, and is of the current version of the tenant's
  // site that was named.
  claim before versions.publish_copy(_, _, at, original) {
    new.copy_from == original.site_id
      and Allocation.add_site(_, at, _) returned _
      and last allocation.update_sites returned saved
      and saved.sites.get(original.site_id) is some(from)
      and from.version == original.version
  }

  claim if new.copy_from is none { versions.publish_copy never called }
  claim if succeeds and new.copy_from is not none {
    versions.publish_copy returned _ and versions.publish_copy.calls.size == 1
  }

  id = units.new_id()
  saved = allocation.update_sites(edit tx, admin, current => {
    claim every other: Int {
      other == id or current.sites.get(other) == (old current).sites.get(other)
    }

    current.add_site(id, new.name)
  })

  // If the copy is refused, the transaction is rolled back, and the new site goes with it.
  if new.copy_from is some(from) {
    original = current_version(saved, from) catch refusal {
      fail error.with_field(refusal, "copy_from")
    }

    versions.publish_copy(edit tx, admin, id, original)
  }

  Created(row.required(tx.find<Site>(admin.sites(), id)))
}

// Returns the version that copying this site would take.
fn current_version(current: Allocation, site_id: Int) -> Original {
  claim succeeds == (current.sites.get(site_id) is some(site) and site.version > 0)
  claim if succeeds {
    result.site_id == site_id and result.version == current.sites[site_id].version
  }

  site = current.find_site(site_id)
  site.check_has_policy()
  Original { site_id, version: site.version }
}

fn list_sites(admin: Admin, edit tx: Tx, paging: owned.Wanted<100>) -> Page<Site> {
  tx.page<Site>(admin.sites(), "created_at, id", paging.page())
}

fn show_site(admin: Admin, edit tx: Tx, site: Int) -> Site {
  error.found(tx.find<Site>(admin.sites(), site))
}
