// How a tenant's contract is shared among its sites. Every change to a contract or a site goes
// through `update`, so the claims on `keep_rules` cover each route, including later ones.
import error
import maps
import sql { Row }
import server/db { Db, Tx }
import server/db_group
import server/http { Staff }
import ./access { Admin }
import ./units { Kbps }

// Each change loads all of the tenant's sites, so there has to be a limit.
pub const max_sites = 10_000

pub data Contract { contract_kbps: Kbps }
pub Contract is Row

// `version` and `expedited_kbps` are the current policy's, and are 0 until there is one.
pub data Site { name: Text, version: Size = 0, expedited_kbps: Kbps = 0 }
pub Site is Row

pub fn Site.check_has_policy(self) {
  claim succeeds == (@version > 0)

  if @version == 0 {
    fail error.conflict("the site has no policy", code: "no_policy")
  }
}

pub data Allocation {
  contract: Contract = Contract { contract_kbps: 0 },
  sites: Map<Int, Site> = Map(),
}

fn Allocation.tables(edit self, edit tables: db_group.Tables) {
  tables.required_row("tenant (id)", edit @contract)
  tables.rows("site (tenant_id, id)", edit @sites)
}

// Returns a site that a request's body names.
pub fn Allocation.find_site(self, id: Int) -> read Site {
  claim succeeds == @sites.has(id)
  claim if succeeds { @sites.get(id) == result }

  @sites.get(id) else fail error.not_found("the tenant has no such site")
}

pub fn Allocation.reserved_kbps(self) -> i128 { maps.sum(@sites, site => site.expedited_kbps) }

fn Allocation.is_within_contract(self) -> Bool {
  claim result == (maps.sum(@sites, site => site.expedited_kbps) <= @contract.contract_kbps)

  @reserved_kbps() <= @contract.contract_kbps
}

// Saves an admin's change to their own tenant's sites. Returns the allocation as it's now stored.
pub fn update_sites(
  edit tx: Tx,
  admin: Admin,
  change: pure fn(edit Allocation) fails error.Error,
) -> Allocation {
  update(edit tx, admin.allocation_key(), allocation => {
    // No route lets a tenant change its own contract.
    claim if succeeds { allocation.contract == (old allocation).contract }

    change(edit allocation)
  })
}

pub fn update_contract(edit tx: Tx, staff: Staff<Text>, tenant: Int, contract_kbps: Kbps) {
  key = access.allocation_key_for_staff(edit tx, staff, tenant)
  _ = update(edit tx, key, allocation => allocation.set_contract(contract_kbps))
}

// Locks the tenant's allocation, and saves what `change` does to it.
fn update(
  edit tx: Tx,
  key: db_group.Key,
  change: pure fn(edit Allocation) fails error.Error,
) -> Allocation {
  // It saves in only one way, and only once `keep_rules` has passed.
  claim never uses Db.write except [db_group.update]
  claim db_group.update.calls.size <= 1
  claim if succeeds { keep_rules returned _ }

  (_, saved) = db_group.update(
    edit tx,
    key,
    Allocation {},
    Allocation.tables,
    Allocation.is_within_contract,
    allocation => {
      // `keep_rules` is given what was loaded, and what it leaves is what's saved.
      claim before keep_rules(given, _) { identical(given, old allocation) }
      claim if succeeds {
        any keep_rules(left, _) returned _ { identical(left, allocation) }
      }

      keep_rules(edit allocation, change)
    },
  )
  saved
}

fn keep_rules(edit allocation: Allocation, change: pure fn(edit Allocation) fails error.Error) {
  // The sites never reserve more than the contract. This is spelled out, so that a slip in
  // `reserved_kbps` can't change the code and the rule together.
  claim if succeeds and (old allocation).is_within_contract() {
    maps.sum(allocation.sites, site => site.expedited_kbps) <= allocation.contract.contract_kbps
  }

  // No site is lost, its version never falls, and nothing about it changes without a new version.
  claim every id: Int {
    if succeeds and (old allocation).sites.get(id) is some(before) {
      allocation.sites.get(id) is some(after)
        and (after == before or after.version > before.version)
    }
  }

  // A new site has no version, and so reserves nothing.
  claim every id: Int {
    if succeeds and not (old allocation).sites.has(id) and allocation.sites.get(id) is some(added) {
      added.version == 0 and added.expedited_kbps == 0
    }
  }

  // A new table won't compile until it's listed here. Decide what its rules are then.
  Allocation { contract: _, sites: _ } = allocation
  change(edit allocation)
}

pub fn Allocation.add_site(edit self, id: Int, name: Str) {
  // A site is refused only for an id or a name that this tenant has, or at the limit.
  claim succeeds
    == ((old @sites).size < 10_000
      and not (old @sites).has(id)
      and every _, site in old @sites { site.name != name })
  claim if succeeds { @sites.get(id) is some(added) and added.name == name }
  claim every other: Int { other == id or @sites.get(other) == (old @sites).get(other) }

  if @sites.any((_, site) => site.name == name) {
    fail error.conflict("another site has that name", code: "name_taken")
  }

  if @sites.size >= max_sites {
    fail error.conflict("a tenant may have up to {max_sites} sites", code: "too_many_sites")
  }

  maps.insert(edit @sites, id, Site { name })
}

fn Allocation.set_contract(edit self, contract_kbps: Kbps) {
  claim succeeds == (maps.sum(old @sites, site => site.expedited_kbps) <= contract_kbps)
  claim if succeeds { @contract.contract_kbps == contract_kbps }
  claim identical(@sites, old @sites)

  reserved = @reserved_kbps()
  if reserved > contract_kbps {
    fail error.conflict("the tenant's sites have {reserved} kbps reserved", code: "below_reserved")
  }

  @contract.contract_kbps = contract_kbps
}

// Gives the site its next version, which reserves `expedited_kbps` in place of what it had.
pub fn Allocation.publish(edit self, id: Int, expedited_kbps: Kbps) {
  // A tenant can use all of its contract, and what this site had before doesn't count against it.
  claim succeeds
    == ((old @sites).get(id) is some(before)
      and maps.sum(old @sites, site => site.expedited_kbps) - before.expedited_kbps + expedited_kbps
        <= (old @contract).contract_kbps)

  claim if succeeds {
    @sites[id].version == (old @sites)[id].version + 1
      and @sites[id].expedited_kbps == expedited_kbps
  }

  // It takes nothing from another site, and doesn't raise the contract.
  claim every other: Int { other == id or @sites.get(other) == (old @sites).get(other) }
  claim @contract == old @contract

  unreserved = @contract.contract_kbps - @reserved_kbps()
  edit site = @sites.get(id) else fail error.not_found()
  available = unreserved + site.expedited_kbps
  if expedited_kbps > available {
    fail error.conflict("the contract leaves {available} kbps for this site", code: "over_contract")
  }

  site.version += 1
  site.expedited_kbps = expedited_kbps
}

// Gives each of these sites its next version, which reserves this much. Only the total afterwards
// has to fit. A failure may leave some of them changed, but `update` then saves nothing.
pub fn Allocation.publish_all(edit self, reservations: Map<Int, Kbps>) {
  spec are_all_known = every id, _ in reservations { (old @sites).has(id) }

  // It's refused only for a site that isn't the tenant's, or a total that doesn't fit.
  claim succeeds
    == (are_all_known and maps.sum(@sites, site => site.expedited_kbps) <= @contract.contract_kbps)

  claim every id, kbps in reservations {
    if are_all_known {
      @sites.get(id) is some(after)
        and after.version == (old @sites)[id].version + 1
        and after.expedited_kbps == kbps
    }
  }

  // It takes nothing from another site, and doesn't raise the contract.
  claim every other: Int {
    reservations.has(other) or @sites.get(other) == (old @sites).get(other)
  }

  claim @contract == old @contract

  for id, expedited_kbps in reservations {
    edit site = @sites.get(id) else fail error.not_found()
    site.version += 1
    site.expedited_kbps = expedited_kbps
  }

  excess = @reserved_kbps() - @contract.contract_kbps
  if excess > 0 {
    fail error.conflict("the sites would be {excess} kbps over the contract", code: "over_contract")
  }
}
