// The routes that publish a site's policy, roll it back, and read its history.
import error
import format
import json { Json }
import sql { Row }
import server/db { Page, Tx }
import server/http { Created }
import server/owned
import server/row
import server/row_ids { Id }
import server/verbs { Verbs }
import ./access { Admin, Versions }
import ./allocation
import ./policy { Draft, Policy }

pub fn add_routes(edit router: http.Router<Text>) {
  router.change("POST /tenants/:tenant/sites/:site/versions", publish_draft)
  router.change("POST /tenants/:tenant/sites/:site/rollback", roll_back)
  router.query("GET /tenants/:tenant/sites/:site/versions", list_versions)
  router.query("GET /tenants/:tenant/sites/:site/versions/:version", show_version)
}

// ## Publishing

// The version of another site that a copy started from.
pub data Original { site_id: Int, version: Int }
pub Original is Json { is_saved = true }

// Where a new version's policy comes from.
type Origin = sent | restored(version: Int) | copied(Original)

fn Origin.restored_from(self) -> Int? {
  claim every version: Int { (result == version) == (self == :restored(version)) }

  if self is :restored(version) { version } else { none }
}

fn Origin.copied_from(self) -> Original? {
  claim every original: Original { (result == original) == (self == :copied(original)) }

  if self is :copied(original) { original } else { none }
}

data Summary is Json, Row {
  id: Id<Versions>,
  version: Int,
  expedited_kbps: Int,
  restored_from: Int?,
  copied_from: json.AsText<Original>?,
  rollout: Int?,
  published_by: Text,
  published_at: Moment,
}

fn publish_draft(admin: Admin, edit tx: Tx, site: Int, draft: Draft) -> Created<Summary> {
  // It publishes what the tenant wrote, once, at the site that they named.
  claim before publish(_, _, at, content, origin) {
    at == site
      and origin == :sent
      and content.expedited_kbps == draft.expedited_kbps
      and content.markings == draft.markings
      and content.queues == draft.queues
  }

  claim if succeeds { publish returned _ and publish.calls.size == 1 }

  checked = draft.to_policy() catch flaw { fail flaw.refusal() }
  Created(publish(edit tx, admin, site, checked, :sent))
}

data Rollback is Json { version: Int }

// The earlier content has to fit the contract as it is today, like any other new version.
fn roll_back(admin: Admin, edit tx: Tx, site: Int, to: Rollback) -> Created<Summary> {
  // It publishes the content that it read from that version of the same site, once.
  claim before publish(_, _, at, content, origin) {
    at == site
      and origin == :restored(to.version)
      and last find_version(_, _, site, to.version) returned found
      and content == found.policy.value
  }

  claim if succeeds { publish returned _ and publish.calls.size == 1 }

  earlier = find_version(edit tx, admin, site, to.version)
  Created(publish(edit tx, admin, site, earlier.policy.value, :restored(to.version)))
}

// The copy has to fit the contract beside its original, which keeps its own reservation.
pub fn publish_copy(edit tx: Tx, admin: Admin, site: Int, original: Original) {
  // It publishes the content that it read from the version which its origin names, once.
  claim before publish(_, _, at, content, origin) {
    at == site
      and origin == :copied(original)
      and last find_version(_, _, original.site_id, original.version) returned found
      and content == found.policy.value
  }

  claim if succeeds { publish returned _ and publish.calls.size == 1 }

  found = find_version(edit tx, admin, original.site_id, original.version)
  _ = publish(edit tx, admin, site, found.policy.value, :copied(original))
}

// Makes `content` the site's current policy, under its next version number.
fn publish(edit tx: Tx, admin: Admin, site: Int, content: Policy, origin: Origin) -> Summary {
  // What's saved is this content, with the number and the bandwidth that its site was just given.
  claim before add_version(_, _, new) {
    new.site_id == site
      and new.policy == content
      and new.origin == origin
      and last allocation.update_sites returned saved
      and saved.sites.get(site) is some(current)
      and new.version == current.version
  }

  claim before allocation.Allocation.publish(_, id, kbps) {
    id == site and kbps == content.expedited_kbps
  }

  claim if succeeds { allocation.Allocation.publish returned _ }
  claim if succeeds { add_version returned _ and add_version.calls.size == 1 }

  saved = allocation.update_sites(edit tx, admin, current => {
    // The reservation is made in the allocation that's saved.
    claim if succeeds {
      current.sites.get(site) is some(reserved)
        and reserved.expedited_kbps == content.expedited_kbps
        and reserved.version == (old current).sites[site].version + 1
    }

    // No other site changes, so neither does a copy's original.
    claim every other: Int {
      other == site or current.sites.get(other) == (old current).sites.get(other)
    }

    current.publish(site, content.expedited_kbps)
  })

  version = saved.sites[site].version
  add_version(edit tx, admin, NewVersion { site_id: site, version, policy: content, origin })
}

data NewVersion { site_id: Int, version: Int, policy: Policy, origin: Origin }

fn add_version(edit tx: Tx, admin: Admin, new: NewVersion) -> Summary {
  row.required(tx.execute_one<Summary>("""
    insert into {admin.versions()}
      (site_id, version, policy, restored_from, copied_from, published_by)
    values (
      {new.site_id}, {new.version}, {json.AsText(new.policy)}, {new.origin.restored_from()},
      {json.as_text(new.origin.copied_from())}, {admin.account.id})
    returning *
    """))
}

// ## History

fn list_versions(admin: Admin, edit tx: Tx, site: Int, paging: owned.Wanted<100>) -> Page<Summary> {
  admin.check_site(edit tx, site)
  tx.page<Summary>(admin.versions().where("site_id = {site}"), "version desc", paging.page())
}

data Stored is Row { summary: Summary, policy: json.AsText<Policy> }

fn find_version(edit tx: Tx, admin: Admin, site: Int, version: Int) -> Stored {
  error.found(
    tx.one<Stored>(
      "select * from {admin.versions()} where site_id = {site} and version = {version}"
    )
  )
}

data Version is Json { summary: format.Flat<Summary>, policy: Policy }

fn show_version(admin: Admin, edit tx: Tx, site: Int, version: Int) -> Version {
  stored = find_version(edit tx, admin, site, version)
  Version { summary: format.Flat(stored.summary), policy: stored.policy.value }
}
