// What a site's policy says, and what makes one valid.
import error
import json { Json }
import ./units { Kbps, SavedName }

pub type Dscp = Int where 0 <= it <= 63
pub type Weight = Int where 0 <= it <= 100

pub data Marking { class: SavedName, dscp: Dscp }
pub data Queue { name: SavedName, weight: Weight }

// A policy as a tenant sends it.
pub data Draft is Json { expedited_kbps: Kbps, markings: List<Marking>, queues: List<Queue> }
  where @markings.all(marking => units.is_name(marking.class)), "a class isn't printable",
    @queues.all(queue => units.is_name(queue.name)), "a queue's name isn't printable"

// A policy that may be published. Only this type is saved, or sent to a router.
pub type Policy {
  pub readonly expedited_kbps: Kbps,
  pub readonly markings: List<Marking>,
  pub readonly queues: List<Queue>,
}
  claim @queues.sum(queue => queue.weight) == 100

pub Policy is Json { is_saved = true }

pub type Flaw = weights_sum_to(Int) | repeated_class | repeated_queue

pub fn Flaw.refusal(self) -> error.Error {
  match self {
    :weights_sum_to(total) =>
      error.bad_request("the weights sum to {total}, not 100", code: "bad_weights")
    :repeated_class => error.bad_request("a class is marked twice", code: "repeated_class")
    :repeated_queue => error.bad_request("a queue is listed twice", code: "repeated_queue")
  }
}

pub fn Draft.to_policy(self) -> Policy {
  // No draft is refused without a reason.
  claim succeeds
    == (@queues.sum(queue => queue.weight) == 100
      and are_distinct(@markings.map(marking => marking.class))
      and are_distinct(@queues.map(queue => queue.name)))

  // The policy is just what the tenant wrote.
  claim if succeeds {
    result.expedited_kbps == @expedited_kbps
      and result.markings == @markings
      and result.queues == @queues
  }

  total = @queues.sum(queue => queue.weight)
  if total != 100 { fail Flaw.weights_sum_to(total) }

  // A router that kept only one of two entries would mark or weigh traffic differently.
  if has_repeat(@markings.map(marking => marking.class)) { fail Flaw.repeated_class }
  if has_repeat(@queues.map(queue => queue.name)) { fail Flaw.repeated_queue }
  Policy { expedited_kbps: @expedited_kbps, markings: @markings, queues: @queues }
}

spec fn are_distinct(names: [SavedName]) -> Bool {
  every later in 0..names.size {
    every earlier in 0..later { names[earlier] != names[later] }
  }
}

fn has_repeat(names: [SavedName]) -> Bool {
  claim result == not are_distinct(names)

  // A rollout may have 16 policies of 2,700 names, which is too many to compare in pairs.
  var seen = Set<SavedName>()
  for at, name in names {
    invariant every other: SavedName { seen.has(other) == names[..at].has(other) }

    if seen.has(name) { return true }
    seen.add(name)
  }

  false
}
