// The changes that a rollout makes to its sites, and when one can't be made.
import error
import json { Json }
import maps
import ./allocation { Allocation }
import ./policy { Draft, Policy }
import ./units { Kbps }

// What a site's next version is to say. `bandwidth` keeps its current markings and queues.
// `no_policy` is what undoing a site's first version would take, and is always refused.
pub type Content = policy(Policy) | restore(Int) | bandwidth(Kbps) | no_policy

pub data Change { site_id: Int, if_version: Int?, content: Content }

// ## Asking for changes

// A change as a tenant sends it.
pub data Asked is Json {
  site_id: Int,
  if_version: Int?,
  policy: Draft?,
  restore: Int?,
  expedited_kbps: Kbps?,
}

// Fails with 400 at the first change that's malformed.
pub fn from_request(asked: [Asked]) -> List<Change> {
  claim if succeeds {
    are_for_different_sites(result) and are_as_asked(result, asked)
  }

  var changes = List<Change>(), sites = Set<Int>()
  for place, change in asked {
    content = change.content() catch refusal { fail at_place(refusal, place) }
    if sites.has(change.site_id) {
      fail at_place(error.bad_request("the site is named twice", code: "repeated_site"), place)
    }

    sites.add(change.site_id)
    changes.push(Change { site_id: change.site_id, if_version: change.if_version, content })
  }

  changes
}

pub spec fn are_for_different_sites(changes: [Change]) -> Bool {
  every later in 0..changes.size {
    every earlier in 0..later { changes[earlier].site_id != changes[later].site_id }
  }
}

pub spec fn are_as_asked(changes: [Change], asked: [Asked]) -> Bool {
  changes.size == asked.size and every at in 0..asked.size {
    changes[at].site_id == asked[at].site_id
      and changes[at].if_version == asked[at].if_version
      and is_as_asked(changes[at].content, asked[at])
  }
}

spec fn is_as_asked(content: Content, asked: Asked) -> Bool {
  match content {
    :policy(new) => asked.policy is some(draft)
      and new.expedited_kbps == draft.expedited_kbps
      and new.markings == draft.markings
      and new.queues == draft.queues
    :restore(version) => asked.restore == version
    :bandwidth(kbps) => asked.expedited_kbps == kbps
    :no_policy => false
  }
}

fn Asked.content(self) -> Content {
  claim if succeeds { is_as_asked(result, self) }

  match (@policy, @restore, @expedited_kbps) {
    (some(draft), none, none) => :policy(draft.to_policy() catch flaw { fail flaw.refusal() })
    (none, some(version), none) => :restore(version)
    (none, none, some(kbps)) => :bandwidth(kbps)
    else => fail error.bad_request("needs exactly one of policy, restore and expedited_kbps")
  }
}

// Returns the change that takes a site back to what it had just before this version.
pub fn undoing(site_id: Int, version: Int) -> Change {
  content: Content = if version > 1 { :restore(version - 1) } else { :no_policy }
  Change { site_id, if_version: version, content }
}

// ## Making the changes

pub fn Change.restored_from(self) -> Int? {
  if @content is :restore(version) { version } else { none }
}

// The bandwidth of each version that's to be restored and exists, by its site and its number.
pub type Restorable = Map<(Int, Int), Kbps>

// Gives each change's site its next version. The first that can't be made refuses them all.
pub fn reserve(edit current: Allocation, changes: [Change], restorable: Restorable) {
  claim if succeeds { are_made(changes, restorable, old current, current) }

  var reservations = Map<Int, Kbps>()
  for place, change in changes {
    invariant every done in changes[..place] {
      reservations.get(done.site_id) is some(kbps)
        and reserves(done, restorable, kbps)
        and current.sites.get(done.site_id) is some(site)
        and (done.if_version is none or done.if_version == site.version)
    }

    invariant every id, _ in reservations {
      any done in changes[..place] { done.site_id == id }
    }

    kbps = change.bandwidth(current, restorable) catch refusal { fail at_place(refusal, place) }
    maps.insert(edit reservations, change.site_id, kbps)
  }

  current.publish_all(reservations)
}

// Each named site had the version that its change required, and now has the next, with the
// bandwidth that was asked for. No other site has changed.
pub spec fn are_made(
  changes: [Change],
  restorable: Restorable,
  before: Allocation,
  after: Allocation,
) -> Bool {
  (every change in changes {
    before.sites.get(change.site_id) is some(was)
      and after.sites.get(change.site_id) is some(now)
      and (change.if_version is none or change.if_version == was.version)
      and now.version == was.version + 1
      and reserves(change, restorable, now.expedited_kbps)
  })
    and every id: Int {
      (any change in changes { change.site_id == id })
        or after.sites.get(id) == before.sites.get(id)
    }
}

spec fn reserves(change: Change, restorable: Restorable, kbps: Int) -> Bool {
  match change.content {
    :policy(new) => kbps == new.expedited_kbps
    :restore(version) =>
      restorable.get((change.site_id, version)) is some(earlier) and kbps == earlier
    :bandwidth(asked) => kbps == asked
    :no_policy => false
  }
}

// Returns what the site will reserve, or fails with the first reason that it can't be changed.
fn Change.bandwidth(self, current: Allocation, restorable: Restorable) -> Kbps {
  site = current.find_site(@site_id)
  if @if_version is some(expected) and expected != site.version {
    fail error.conflict("the site is at version {site.version}", code: "stale")
  }

  match @content {
    :policy(content) => content.expedited_kbps
    :restore(version) =>
      restorable.get((@site_id, version)) else fail error.not_found("the site has no such version")
    :bandwidth(kbps) => {
      site.check_has_policy()
      kbps
    }
    :no_policy => fail error.conflict("the site had no policy before", code: "no_policy")
  }
}

pub fn at_place(take refusal: error.Error, place: Int) -> error.Error {
  error.with_field(refusal, "changes[{place}]")
}
