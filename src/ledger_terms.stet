// The terms that the claims about the ledger are written in. They work out counts and weights for
// themselves, so that a slip in the code can't change them too.
part of ledger

spec fn keeps_records(before: Cohorts, after: Cohorts) -> Bool {
  every id: Id<Cohort> {
    if before.get(id) is some(was) {
      after.get(id) is some(now)
        and now.start == was.start
        and now.dead >= was.dead
        and now.culled >= was.culled
    }
  }
}

spec fn start_of(cohorts: Cohorts, id: Id<Cohort>) -> Int {
  if cohorts.get(id) is some(cohort) { cohort.start } else { 0 }
}

spec fn children_total(
  families: Groups<Cohort, Cohort>,
  cohorts: Cohorts,
  parent: Id<Cohort>,
) -> Int {
  families.members_of(parent).sum(child => start_of(cohorts, child))
}

spec fn mass_of(cohorts: Cohorts, id: Id<Cohort>) -> Int {
  if cohorts.get(id) is some(cohort) {
    max(cohort.live, cohort.counted) * cohort.weight.units
  } else {
    0
  }
}

// The milligrams of fish in a tank.
spec fn load(placements: Groups<Tank, Cohort>, cohorts: Cohorts, tank: Id<Tank>) -> Int {
  placements.members_of(tank).sum(id => mass_of(cohorts, id))
}

spec fn Ledger.load(self, tank: Id<Tank>) -> Int { load(@placements, @cohorts, tank) }

spec fn Ledger.has_room_for(self, id: Id<Tank>, milligrams: Int) -> Bool {
  @tanks.get(id) is some(tank) and milligrams <= tank.limit * tank.liters * 1000
}

// Every tank that has gained weight is within its limit.
spec fn overfills_no_tank(before: Ledger, after: Ledger) -> Bool {
  every tank: Id<Tank> {
    after.load(tank) <= before.load(tank) or before.has_room_for(tank, after.load(tank))
  }
}

spec fn total(children: [Child]) -> Int { children.sum(child => child.count) }

spec fn has_passed_on(was: Cohort, now: Cohort, count: Int) -> Bool {
  now.live == was.live - count
    and now.counted == was.counted - count
    and now.passed == was.passed + count
}

spec fn brought(children: [Child], tank: Id<Tank>) -> Int {
  children.sum(child => if child.tank == tank { child.count * child.weight.units } else { 0 })
}
