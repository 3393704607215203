// The server against a plain model of two tenants, which uses none of the server's code.
import json
import server/scenarios { Reply, TestClient }
import /src/main { restart, with_server }
import ./helpers/bodies { policy_json, to_kbps, to_policy, to_version }
import ./helpers/people { log_in }
import ./helpers/replies { copied_from, has_changes, is_over_by, is_rollout, made, refusal_in }
import ./helpers/test_tenant {
  TestTenant, add_tenant, holding, post_key, router_with, set_contract,
}

with main

type Level = Int where 0 <= it <= 4
type SiteIndex = Int where 0 <= it <= 2

// A place among the first three sites and the copies so far, which wraps around.
type AnySite = Int where 0 <= it <= 5

// A rollout or a copy is at the tenant of the step's site. An undo counts back from that tenant's
// newest rollout.
type Change =
  | publish(Level)
  | roll_back(Level)
  | set_contract(Level)
  | replace_key
  | restart
  | roll_out(Items, Bool)
  | undo(SiteIndex, Bool)
  | copy_site(AnySite)

type Wish = policy(Level) | restore(Level) | bandwidth(Level)
type Guard = unguarded | current | behind
data Item { site: SiteIndex, wish: Wish, guard: Guard = :unguarded }
type Items = List<Item> where it.size <= 3
data Step { site: AnySite, change: Change }
type Steps = List<Step> where it.size <= 24

// The model is the spec's words: a contract for each tenant, and for each site the list of all that
// it has published.
data Published { kbps: Int, body: Text }
data ModelSite { tenant: Int, path: Text, key: Reply, history: List<Published> = [] }
data ModelTenant { real: TestTenant, contract_kbps: Int, rollouts: List<ModelRollout> = [] }

// An ETag that some router has been sent, and what came with it.
data Tagged { etag: Text, site: Int, version: Int }

data Model {
  staff: TestClient,
  tenants: List<ModelTenant>,
  sites: List<ModelSite> = [],
  seen: List<Tagged> = [],
}

fn Model.new() -> Model {
  staff = log_in("owner")
  tenants =
    ["acme", "bolt"].map(name => ModelTenant { real: add_tenant(staff, name, 4), contract_kbps: 4 })
  var model = Model { staff, tenants }
  for (tenant, name) in [(0, "oslo"), (0, "rome"), (1, "oslo")] {
    model.add_site(tenant, tenants[tenant].real.add_site(name), [])
  }

  model
}

fn Model.add_site(edit self, tenant: Int, path: Text, history: List<Published>) {
  key = post_key(@tenants[tenant].real.admin, path, "edge")
  @sites.push(ModelSite { tenant, path, key, history })
}

fn Model.tenant_at(self, place: Int) -> TestTenant { @tenants[@sites[place].tenant].real }

fn ModelSite.kbps(self) -> Int { @history.last()?.kbps else 0 }

fn Model.reserved(self, tenant: Int) -> Int {
  @sites.filter(site => site.tenant == tenant).sum(site => site.kbps())
}

fn Model.has_room(self, tenant: Int, more_kbps: Int) -> Bool {
  @reserved(tenant) + more_kbps <= @tenants[tenant].contract_kbps
}

fn check_against_model(steps: [Step]) {
  var model = Model.new()
  for number, step in steps {
    place = step.site % model.sites.size
    model.make(step.change, place, number)
    model.check_history(model.sites[place].tenant)
    model.check_routers()
  }
}

// Asks the server for the change, checks its reply, and makes the same change here. The step's
// number goes into each new policy or name, so that no two are alike.
fn Model.make(edit self, change: Change, place: Int, number: Int) {
  tenant = @sites[place].tenant
  match change {
    :publish(kbps) => @publish(place, numbered_policy(kbps, number))
    :roll_back(version) => @roll_back(place, version)
    :set_contract(kbps) => @set_contract(tenant, kbps)
    :replace_key => @replace_key(place)
    :restart => restart()
    :roll_out(items, dry_run) => @roll_out(tenant, items, number, dry_run)
    :undo(back, dry_run) => @undo(tenant, @tenants[tenant].rollouts.size - back, dry_run)
    :copy_site(from) => @copy_site(tenant, "copy {number}", from % @sites.size)
  }
}

fn numbered_policy(kbps: Int, number: Int) -> Published {
  Published { kbps, body: policy_json(kbps, "voice={number} bulk=0") }
}

// ## Changes to one site

fn Model.publish(edit self, place: Int, new: Published) {
  @add_if_it_fits(place, new, @tenant_at(place).publish(@sites[place].path, new.body))
}

fn Model.roll_back(edit self, place: Int, version: Int) {
  reply = @tenant_at(place).roll_back(@sites[place].path, version)
  if @sites[place].history.get(version - 1) is some(earlier) {
    @add_if_it_fits(place, earlier, reply)
  } else {
    expect reply.status() == 404
  }
}

fn Model.add_if_it_fits(edit self, place: Int, new: Published, reply: Reply) {
  fits = @has_room(@sites[place].tenant, new.kbps - @sites[place].kbps())
  expect reply.status() == if fits { 201 } else { 409 }
  if fits { @sites[place].history.push(new) }
}

fn Model.set_contract(edit self, tenant: Int, kbps: Int) {
  fits = @reserved(tenant) <= kbps
  expect set_contract(@staff, @tenants[tenant].real, kbps).status() == if fits { 204 } else { 409 }
  if fits { @tenants[tenant].contract_kbps = kbps }
}

fn Model.replace_key(edit self, place: Int) {
  (admin, site) = (@tenant_at(place).admin, @sites[place])
  @sites[place].key = post_key(admin, site.path, "edge")
  expect admin.delete("{site.path}/keys/{site.key.text_at("id")}").status() == 204
  expect router_with(site.key).get("/policy").status() == 401
}

fn Model.copy_site(edit self, tenant: Int, name: Str, from: Int) {
  (real, original) = (@tenants[tenant].real, @sites[from])
  reply = real.copy_site(name, original.path)
  current = original.history.last()
  if original.tenant != tenant {
    expect refusal_in(reply) == "404 copy_from"
  } else if current is none {
    expect refusal_in(reply) == "409 no_policy copy_from"
  } else if current is some(first) and @has_room(tenant, first.kbps) {
    path = real.added(reply, 1, first.kbps)
    origin = "copied_from {copied_from(original.path, original.history.size)}"
    expect real.has_version(path, 1, first.body, origin)
    @add_site(tenant, path, [first])
  } else {
    expect refusal_in(reply) == "409 over_contract"
  }

  expect real.admin.get("{real.path}/sites").int_at("items.size")
    == @sites.count(site => site.tenant == tenant)
}

// ## Rollouts and undos

// A version that a rollout is to give a site, with the number that it has if it's made.
data Next { site: Int, version: Int, published: Published, restored_from: Int? = none }
type Expected = made(List<Next>) | refused(Text)
data ModelRollout { versions: List<Next>, body: Text }

fn Item.json(self, site: ModelSite, number: Int) -> Text {
  if_version: Int? = match @guard {
    :unguarded => none
    :current => site.history.size
    :behind => site.history.size - 1
  }

  match @wish {
    :policy(kbps) => to_policy(site.path, numbered_policy(kbps, number).body, if_version)
    :restore(version) => to_version(site.path, version, if_version)
    :bandwidth(kbps) => to_kbps(site.path, kbps, if_version)
  }
}

fn model_rollout(sites: [ModelSite], tenant: Int, items: [Item], number: Int) -> Expected {
  if items.is_empty() { return :refused("400 changes") }
  for at, item in items {
    if items[..at].any(earlier => earlier.site == item.site) {
      return :refused("400 repeated_site changes[{at}]")
    }
  }

  var versions = List<Next>()
  for at, item in items {
    history = sites[item.site].history
    if sites[item.site].tenant != tenant { return :refused("404 changes[{at}]") }
    if item.guard is :behind { return :refused("409 stale changes[{at}]") }
    published = match item.wish {
      :policy(kbps) => numbered_policy(kbps, number)
      :restore(version) => history.get(version - 1) else return :refused("404 changes[{at}]")
      :bandwidth(kbps) => {
        current = history.last() else return :refused("409 no_policy changes[{at}]")
        Published { kbps, body: current.body.replace("kbps\":{current.kbps}", "kbps\":{kbps}") }
      }
    }

    restored_from: Int? = if item.wish is :restore(version) { version } else { none }
    versions.push(Next { site: item.site, version: history.size + 1, published, restored_from })
  }

  :made(versions)
}

fn model_undo(sites: [ModelSite], undone: ModelRollout?) -> Expected {
  var versions = List<Next>()
  for at, done in (undone else return :refused("404")).versions {
    history = sites[done.site].history
    if history.size > done.version { return :refused("409 stale changes[{at}]") }
    published = history.get(done.version - 2) else return :refused("409 no_policy changes[{at}]")
    versions.push(Next {
      ..done,
      version: history.size + 1,
      published,
      restored_from: done.version - 1,
    })
  }

  :made(versions)
}

fn Model.roll_out(edit self, tenant: Int, items: [Item], number: Int, dry_run: Bool) {
  changes = items.map(item => item.json(@sites[item.site], number))
  reply = @tenants[tenant].real.roll_out(changes, json.object().put("dry_run", dry_run))
  @add_rollout_if_it_fits(tenant, model_rollout(@sites, tenant, items, number), dry_run, reply)
}

fn Model.undo(edit self, tenant: Int, undone: Int, dry_run: Bool) {
  reply = @tenants[tenant].real.undo(undone, json.object().put("dry_run", dry_run))
  expected = model_undo(@sites, @tenants[tenant].rollouts.get(undone - 1))
  @add_rollout_if_it_fits(tenant, expected, dry_run, reply)
}

fn Model.add_rollout_if_it_fits(
  edit self,
  tenant: Int,
  expected: Expected,
  dry_run: Bool,
  reply: Reply,
) {
  :made(versions) = expected else {
    expect Expected.refused(refusal_in(reply)) == expected
    return
  }

  total = @reserved(tenant) + versions.sum(next => next.published.kbps - @sites[next.site].kbps())
  if total > @tenants[tenant].contract_kbps {
    expect is_over_by(reply, total - @tenants[tenant].contract_kbps)
    return
  }

  expect reply.status() == if dry_run { 200 } else { 201 }
  expect has_changes(reply, total, versions.map(next => {
    made(@sites[next.site].path, next.version, next.published.kbps, next.restored_from)
  }))

  if dry_run { return }
  for next in versions { @sites[next.site].history.push(next.published) }
  @tenants[tenant].rollouts.push(ModelRollout { versions, body: reply.body })
  expect is_rollout(reply, @tenants[tenant].rollouts.size)
}

// ## What's checked after each step

fn Model.check_history(self, tenant: Int) {
  ModelTenant { real, rollouts, .. } = @tenants[tenant]
  for at, rollout in rollouts {
    expect real.admin.get("{real.path}/rollouts/{at + 1}").body == rollout.body
  }
}

fn Model.check_routers(edit self) {
  for at, site in @sites {
    if check_fetch(site, at, @seen) is some(tag) { @seen.push_unique(tag) }
  }
}

// Returns the ETag of the site's current policy, if it has one.
fn check_fetch(site: ModelSite, at: Int, seen: [Tagged]) -> Tagged? {
  router = router_with(site.key)
  fetched = router.get("/policy")
  if site.history.last() is some(current) {
    expect fetched.int_at("version") == site.history.size
      and fetched.json_at("policy") == current.body
      and site.path.ends_with("/{fetched.int_at("site_id")}")
  } else {
    expect fetched.status() == 404
  }

  // Only the current version's ETag gets 304. An older one, or another site's, makes no difference.
  for tag in seen {
    polled = holding(router, tag.etag).get("/policy")
    if tag.site == at and tag.version == site.history.size {
      expect polled.status() == 304 and polled.header("etag") == tag.etag
    } else {
      expect polled.status() == fetched.status() and polled.body == fetched.body
    }
  }

  if site.history.is_empty() { return none }
  Tagged { etag: fetched.header("etag"), site: at, version: site.history.size }
}

// ## Runs of the model

test "the server agrees with a plain model" (steps: Steps) {
  set_time_limit(5m)
  with_server(() => check_against_model(steps))
}

// Short random runs seldom get every site to the same version number, where a mix-up would hide.
test "the server agrees with the model when all sites take each step in turn" {
  changes: List<Change> = [:publish(2), :publish(1), :replace_key, :roll_back(1), :restart]
  sites: List<SiteIndex> = [0, 1, 2]
  steps = changes.flat_map(change => sites.map(site => Step { site, change }))
  with_server(() => check_against_model(steps))
}

// Random rollouts are mostly refused, so here each pair of wishes is made of sites with a history.
test "the server agrees with the model on each pair of changes, and on undoing them" {
  set_time_limit(2m)
  wishes: List<Wish> = [:policy(3), :restore(1), :restore(3), :bandwidth(0), :bandwidth(3)]
  at_rome = Item { site: 1, wish: wishes[each(0..5)], guard: :current }
  opening = [Item { site: 0, wish: :policy(1) }, Item { site: 1, wish: :policy(1) }]
  var changes: List<Change> = [:roll_out(opening, false), :undo(0, false), :publish(2)]
  for wish in wishes {
    for dry_run in [true, false] {
      changes.push(:roll_out([at_rome, Item { site: 0, wish }], dry_run))
    }

    changes.append([:undo(0, true), :undo(0, false), :undo(1, false)])
  }

  with_server(() => check_against_model(changes.map(change => Step { site: 0, change })))
}

// Random copies are mostly of a site with no policy, so here each is of one with a history.
test "the server agrees with the model on copies of copies, and on later changes to each" {
  changes: List<(AnySite, Change)> = [
    (0, :publish(2)),
    (0, :publish(1)),
    (0, :copy_site(0)),
    (2, :copy_site(0)),
    (0, :copy_site(1)),
    (3, :publish(0)),
    (0, :copy_site(3)),
    (0, :roll_back(1)),
    (3, :roll_back(1)),
    (0, :copy_site(0)),
    (0, :copy_site(3)),
    (0, :copy_site(4)),
    (0, :restart),
  ]

  with_server(() => check_against_model(changes.map(((site, change)) => Step { site, change })))
}
