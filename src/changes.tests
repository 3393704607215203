import ./allocation { Contract, Site }

const oslo = 1
const rome = 2
const lima = 3

// All of the contract is reserved, and Lima has no policy.
fn acme() -> Allocation {
  Allocation {
    contract: Contract { contract_kbps: 1000 },
    sites: Map.of_pairs([
      (oslo, Site { name: "oslo", version: 2, expedited_kbps: 600 }),
      (rome, Site { name: "rome", version: 1, expedited_kbps: 400 }),
      (lima, Site { name: "lima" }),
    ]),
  }
}

fn change(site_id: Int, take content: Content, if_version: Int? = none) -> Change {
  Change { site_id, if_version, content }
}

// Returns each site's version and bandwidth, or else the refusal. Oslo's version 1 had 100 kbps.
fn result_of(changes: [Change]) -> Text {
  var current = acme()
  reserve(edit current, changes, Map.of_pairs([((oslo, 1), Kbps(100))])) catch e {
    return "{e.status} {e.public_message()}"
  }

  current.sites.map((_, site) => "{site.version}:{site.expedited_kbps}").join(" ")
}

test "only the total afterwards has to fit, whatever the order" {
  (raise, cut) = (change(rome, :bandwidth(900)), change(oslo, :restore(1)))
  expect result_of([raise, cut]) == "3:100 2:900 0:0"
  expect result_of([cut, raise]) == "3:100 2:900 0:0"
  expect result_of([raise]) == "409 the sites would be 500 kbps over the contract"
  expect result_of([cut, change(rome, :bandwidth(901))])
    == "409 the sites would be 1 kbps over the contract"
}

test "a site gets its next version even if nothing else changes" {
  expect result_of([change(oslo, :bandwidth(600), if_version: 2)]) == "3:600 1:400 0:0"
}

test "a change is refused for the first of its reasons" {
  expect result_of([change(9, :restore(9), if_version: 9)])
    == "404 changes[0]: the tenant has no such site"
  expect result_of([change(oslo, :restore(9), if_version: each(-1, 0, 1, 3))])
    == "409 changes[0]: the site is at version 2"
  expect result_of([change(lima, :bandwidth(0), if_version: 1)])
    == "409 changes[0]: the site is at version 0"
  expect result_of([change(rome, :restore(9), if_version: 1)])
    == "404 changes[0]: the site has no such version"
  expect result_of([change(lima, :bandwidth(0), if_version: 0)])
    == "409 changes[0]: the site has no policy"
}

test "the first change that can't be made is the one refused, even after one that doesn't fit" {
  changes = [change(oslo, :bandwidth(5000)), change(lima, :bandwidth(0)), change(9, :restore(1))]
  expect result_of(changes) == "409 changes[1]: the site has no policy"
}

test "an undo is stale if there's a later version, and only then needs an earlier one" {
  expect result_of([undoing(oslo, 2)]) == "3:100 1:400 0:0"
  expect result_of([undoing(oslo, 1)]) == "409 changes[0]: the site is at version 2"
  expect result_of([undoing(rome, 1), undoing(oslo, 1)])
    == "409 changes[0]: the site had no policy before"
}
