import ./shipment { LoadWeight }

// T1 and T2 may each hold 40 kg, and T1 has A, with 1,000 fish of 10 g.
type Hatchery { state: Ledger, t1: Id<Tank>, t2: Id<Tank>, a: Id<Cohort> }

fn Hatchery.new() -> Hatchery {
  var state = Ledger.new()
  t1 = state.add_tank(Tank { label: "T1", liters: 1000, limit: 40 })
  t2 = state.add_tank(Tank { label: "T2", liters: 1000, limit: 40 })
  a = state.stock("A", 1000, 10, t1)
  Hatchery { state, t1, t2, a }
}

fn child(label: Label, count: SomeCount, weight: FishWeight, tank: Id<Tank>) -> NewCohort {
  NewCohort { label, count, weight, tank }
}

test "a split's children add up to what left the parent" {
  var site = Hatchery.new()
  site.state.split(site.a, [child("S", 300, 5, site.t1), child("L", 200, 20, site.t2)], 9)
  parent = site.state.cohorts.at(site.a)
  expect parent.live == 500 and parent.passed == 500 and parent.weight == 9
  expect site.state.families.members_of(site.a).map(id => site.state.cohorts.at(id).start)
    == [300, 200]
  expect site.state.biomass(site.t1) == 6_000_000 and site.state.biomass(site.t2) == 4_000_000
}

test "a parent that passes on every fish is closed" {
  var site = Hatchery.new()
  site.state.split(site.a, [child("B", 1000, 10, site.t2)], 10)
  expect site.state.move(site.a, site.t2) fails Refusal.closed("A")
  expect site.state.count(site.a, 5) fails Refusal.closed("A")
  site.state.retire(site.t1)
}

test "a split with one bad child makes none" {
  var site = Hatchery.new()
  (second, reason) = each(
    (child("L", 501, 1, site.t1), "A has only 1,000 fish."),
    (child("s", 1, 1, site.t1), "The label s is already in use."),
    (child("A", 1, 1, site.t1), "The label A is already in use."),
    (child("L", 500, 40.001, site.t2), "T2 would be at 41 g/L, above its limit of 40."),
  )
  site.state.split(site.a, [child("S", 500, 40, site.t2), second], 10) catch refusal {
    expect refusal.message() == reason
  }

  expect site.state.cohorts.by_id.values == Hatchery.new().state.cohorts.by_id.values
}

test "the fish that stay count toward their tank's limit, at their new weight" {
  var site = Hatchery.new()
  expect site.state.split(site.a, [child("S", 500, 1, site.t2)], 80.001) fails Refusal.over_limit(
    _,
    41,
  )
  site.state.split(site.a, [child("S", 500, 1, site.t2)], 80)
}

test "a tank that's over its limit can be graded, if that adds no weight" {
  var site = Hatchery.new()
  site.state.weigh(site.a, 50)
  expect site.state.split(site.a, [child("L", 500, 50.001, site.t1)], 50) fails Refusal.over_limit(
    _,
    51,
  )
  site.state.split(site.a, [child("L", 500, 60, site.t1)], 40)
}

test "shipping all of a cohort closes it, and keeps the weight on the scale" {
  var site = Hatchery.new()
  site.state.ship_all(site.a, "Elk River", LoadWeight.kilograms(10.123).truckload(1000))
  expect site.state.shipments_of(site.a)
    == [Shipment { to: "Elk River", fish: 1000, mass: 10_123_000 }]
  again = Truckload { fish: 1000, mean: 10 }
  expect site.state.ship_all(site.a, "Elk River", again) fails Refusal.closed("A")
  site.state.retire(site.t1)
}

test "all of a cohort is neither more nor fewer fish than it has" {
  var site = Hatchery.new()
  truckload = Truckload { fish: each(999, 1001), mean: 10 }
  expect site.state.ship_all(site.a, "Pond", truckload) fails Refusal.not_every_fish("A", 1000)
}

test "a cohort whose counts disagree can't all be shipped, by either count" {
  var site = Hatchery.new()
  (counted, refusal) = each((980, Refusal.has_missing("A", 20)), (1001, Refusal.has_extra("A", 1)))
  site.state.count(site.a, counted)
  truckload = Truckload { fish: each(1000, counted), mean: 10 }
  site.state.ship_all(site.a, "Elk River", truckload) catch reason { expect reason == refusal }

  expect site.state.shipments_of(site.a).is_empty()
}

test "missing fish can't be passed on, and stay with the parent" {
  var site = Hatchery.new()
  site.state.count(site.a, 980)
  expect site.state.split(site.a, [child("B", 981, 10, site.t2)], 10) fails Refusal.too_few_fish(
    "A",
    980,
  )
  site.state.split(site.a, [child("B", 980, 10, site.t2)], 10)
  expect site.state.cohorts.at(site.a).missing() == 20
    and site.state.placements.owner_of(site.a) == site.t1
}
