fn with_sites(contract_kbps: Kbps, reserved: [Kbps]) -> Allocation {
  var sites = Map<Int, Site>()
  for id, expedited_kbps in reserved {
    sites[id] = Site { name: "s{id}", version: 1, expedited_kbps }
  }

  Allocation { contract: Contract { contract_kbps }, sites }
}

test "a contract can fall to what's reserved, and no further" {
  var allocation = with_sites(900, [300, 200])
  expect allocation.set_contract(499) fails error.Error { status: 409, .. }
  allocation.set_contract(500)
  expect allocation == with_sites(500, [300, 200])
}

test "a tenant may have 10,000 sites" {
  var allocation = with_sites(0, List.filled(9_999, Kbps(0)))
  allocation.add_site(10_001, "the last")
  expect allocation.add_site(10_002, "one more") fails error.Error { status: 409, .. }
}
