// The changes that a rollout makes to its sites, and when one can't be made.
import error
import ./allocation { Allocation }
import ./policy { Policy }
import ./units { Kbps }

// What a site's next version is to say. `bandwidth` keeps its current markings and queues.
pub type Content = policy(Policy) | restore(Int) | bandwidth(Kbps)

pub data Change { site_id: Int, if_version: Int?, content: Content }

// The bandwidth of each version that's to be restored and exists, by its site and its number.
pub type Restorable = Map<(Int, Int), Kbps>

// Gives each change's site its next version. The first that can't be made refuses them all.
pub fn reserve(edit current: Allocation, changes: [Change], restorable: Restorable) {
  var reservations = Map<Int, Kbps>()
  for place, change in changes {
    reservations[change.site_id] = change.bandwidth(current, restorable) catch refusal {
      fail at_place(refusal, place)
    }
  }

  current.publish_all(reservations)
}

// Returns what the site will reserve, or fails with the first reason that it can't be changed.
fn Change.bandwidth(self, current: Allocation, restorable: Restorable) -> Kbps {
  site = current.sites.get(@site_id) else fail error.not_found("the tenant has no such site")
  if @if_version is some(expected) and expected != site.version {
    fail error.conflict("the site is at version {site.version}", code: "stale")
  }

  match @content {
    :policy(content) => content.expedited_kbps
    :restore(version) =>
      restorable.get((@site_id, version)) else fail error.not_found("the site has no such version")
    :bandwidth(kbps) => {
      if site.version == 0 {
        fail error.conflict("the site has no policy", code: "no_policy")
      }

      kbps
    }
  }
}

fn at_place(take refusal: error.Error, place: Int) -> error.Error {
  error.with_field(refusal, "changes[{place}]")
}
