fn draft(weights: [Weight], classes: [SavedName] = []) -> Draft {
  Draft {
    expedited_kbps: 10,
    markings: classes.map(class => Marking { class, dscp: 46 }),
    queues: List.filled_by(weights.size, at => Queue { name: "q{at}", weight: weights[at] }),
  }
}

test "the weights have to sum to exactly 100" {
  expect draft([100]).to_policy().queues.size == 1
  expect draft([0, 1, 99]).to_policy().queues.size == 3
  expect draft([]).to_policy() fails :weights_sum_to(0)
  expect draft([50, 49]).to_policy() fails :weights_sum_to(99)
  expect draft([50, 51]).to_policy() fails :weights_sum_to(101)
}

test "classes may share a code, but no class or queue is named twice" {
  expect draft([100], ["voice", "video"]).to_policy().markings.size == 2
  expect draft([100], ["voice", "video", "voice"]).to_policy() fails :repeated_class

  half = Queue { name: "bulk", weight: 50 }
  expect Draft { ..draft([]), queues: [half, half] }.to_policy() fails :repeated_queue
}

fn saved(dscp: Int, weight: Int) -> Policy? {
  marking = json.object().put("class", "voice").put("dscp", dscp).finish()
  queue = json.object().put("name", "all").put("weight", weight).finish()
  json.try_decode<Policy>("\{\"expedited_kbps\":0,\"markings\":[{marking}],\"queues\":[{queue}]\}")
}

test "a saved policy that breaks a rule isn't read" {
  expect saved(each(0, 63), 100) is not none
  expect saved(each(-1, 64), 100) is none
  expect saved(46, 99) is none
}
