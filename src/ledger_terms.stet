// The terms that the claims about the ledger are written in. They work out counts and weights for
// themselves, so that a slip in the code can't change them too. A `can_` term says when a change is
// accepted, and a `was_` term says what it did and what it left alone.
part of ledger

spec fn keeps_record(was: Cohort, now: Cohort) -> Bool {
  now.start - now.found == was.start - was.found
    and now.found >= was.found
    and now.dead >= was.dead
    and now.culled >= was.culled
    and now.shipped >= was.shipped
}

pub spec fn keeps_records(before: Cohorts, after: Cohorts) -> Bool {
  every id: Id<Cohort> {
    if before.get(id) is some(was) { after.get(id) is some(now) and keeps_record(was, now) }
  }
    and every key: Text {
      before.find(key) is none or after.find(key) == before.find(key)
    }
}

// The fish that a cohort was stocked or split off with.
spec fn first_count(cohorts: Cohorts, id: Id<Cohort>) -> Int {
  if cohorts.get(id) is some(cohort) { cohort.start - cohort.found } else { 0 }
}

spec fn children_total(
  families: Groups<Cohort, Cohort>,
  cohorts: Cohorts,
  parent: Id<Cohort>,
) -> Int {
  families.members_of(parent).sum(child => first_count(cohorts, child))
}

spec fn mass_of(cohorts: Cohorts, id: Id<Cohort>) -> Int {
  if cohorts.get(id) is some(cohort) {
    max(cohort.live, cohort.counted) * cohort.weight.units
  } else {
    0
  }
}

// The milligrams of fish in a tank.
spec fn load(placements: Groups<Tank, Cohort>, cohorts: Cohorts, tank: Id<Tank>) -> Int {
  placements.members_of(tank).sum(id => mass_of(cohorts, id))
}

pub spec fn Ledger.load(self, tank: Id<Tank>) -> Int { load(@placements, @cohorts, tank) }

pub spec fn Ledger.has_room_for(self, id: Id<Tank>, milligrams: Int) -> Bool {
  @tanks.get(id) is some(tank) and milligrams <= tank.limit * tank.liters * 1000
}

// Every tank that has gained weight is within its limit.
pub spec fn overfills_no_tank(before: Ledger, after: Ledger) -> Bool {
  every tank: Id<Tank> {
    after.load(tank) <= before.load(tank) or before.has_room_for(tank, after.load(tank))
  }
}

spec fn total(children: [NewCohort]) -> Int { children.sum(child => child.count) }

spec fn brought(children: [NewCohort], tank: Id<Tank>) -> Int {
  children.sum(child => if child.tank == tank { child.count * child.weight.units } else { 0 })
}

// A cohort is open until both its live count and its latest count are zero.
pub spec fn Ledger.is_open(self, id: Id<Cohort>) -> Bool {
  @cohorts.get(id) is some(cohort) and (cohort.live > 0 or cohort.counted > 0)
}

// The cohort has the same record, tank and parent, or still doesn't exist.
spec fn is_untouched(before: Ledger, after: Ledger, id: Id<Cohort>) -> Bool {
  after.cohorts.get(id) == before.cohorts.get(id)
    and after.placements.owner_of(id) == before.placements.owner_of(id)
    and after.families.owner_of(id) == before.families.owner_of(id)
}

spec fn changes_only(before: Ledger, after: Ledger, cohort: Id<Cohort>) -> Bool {
  identical(after.tanks, before.tanks)
    and after.families.owner_of(cohort) == before.families.owner_of(cohort)
    and every id: Id<Cohort> { id == cohort or is_untouched(before, after, id) }
}

// A cohort that has been closed is in no tank.
spec fn stays_put(before: Ledger, after: Ledger, cohort: Id<Cohort>) -> Bool {
  after.placements.owner_of(cohort)
    == if after.is_open(cohort) { before.placements.owner_of(cohort) } else { none }
}

// With `label_key` itself in the ledger's claims, every proof would have to assume that it returns.
fn known_key(label: Label) -> Text? { label_key(label) }

pub spec fn Ledger.tank_named(self, label: Label) -> Id<Tank>? { @tanks.find(label_key(label)) }

pub spec fn Ledger.cohort_named(self, label: Label) -> Id<Cohort>? {
  @cohorts.find(label_key(label))
}

spec fn changes_only_tank(before: Ledger, after: Ledger, tank: Id<Tank>) -> Bool {
  identical(after.cohorts, before.cohorts)
    and identical(after.placements, before.placements)
    and identical(after.families, before.families)
    and every id: Id<Tank> { id == tank or after.tanks.get(id) == before.tanks.get(id) }
}

pub spec fn was_added(before: Ledger, after: Ledger, id: Id<Tank>, tank: Tank) -> Bool {
  changes_only_tank(before, after, id)
    and not before.tanks.has(id)
    and after.tanks.get(id) == tank
    and after.tank_named(tank.label) == id
}

pub spec fn was_retired(before: Ledger, after: Ledger, id: Id<Tank>) -> Bool {
  changes_only_tank(before, after, id) and not after.tanks.has(id)
}

// The cohort is just as it was asked for, and nothing has happened to it yet.
spec fn Ledger.has_new(self, id: Id<Cohort>, wanted: NewCohort) -> Bool {
  @cohorts.get(id) is some(cohort)
    and (cohort.label, cohort.weight) == (wanted.label, wanted.weight)
    and cohort.start == wanted.count
    and cohort.found == 0
    and cohort.live == wanted.count
    and cohort.counted == wanted.count
    and cohort.losses_date is none
    and @placements.owner_of(id) == wanted.tank
}

pub spec fn Ledger.can_stock(self, wanted: NewCohort) -> Bool {
  @cohort_named(wanted.label) is none
    and @has_room_for(wanted.tank, @load(wanted.tank) + wanted.count * wanted.weight.units)
}

pub spec fn was_stocked(before: Ledger, after: Ledger, id: Id<Cohort>, wanted: NewCohort) -> Bool {
  changes_only(before, after, id)
    and not before.cohorts.has(id)
    and after.has_new(id, wanted)
    and after.cohort_named(wanted.label) == id
}

pub spec fn Ledger.can_move(self, id: Id<Cohort>, to: Id<Tank>) -> Bool {
  @placements.owner_of(id) is some(from)
    and from != to
    and @has_room_for(to, @load(to) + mass_of(@cohorts, id))
}

pub spec fn was_moved(before: Ledger, after: Ledger, id: Id<Cohort>, to: Id<Tank>) -> Bool {
  changes_only(before, after, id)
    and identical(after.cohorts, before.cohorts)
    and after.placements.owner_of(id) == to
}

spec fn Ledger.has_free_labels(self, children: [NewCohort]) -> Bool {
  every j, child in children {
    @cohort_named(child.label) is none
      and every i in 0..j { label_key(children[i].label) != label_key(child.label) }
  }
}

// The tank gains nothing, or else ends up within its limit.
spec fn Ledger.can_gain(self, tank: Id<Tank>, milligrams: Int) -> Bool {
  milligrams <= 0 or @has_room_for(tank, @load(tank) + milligrams)
}

pub spec fn Ledger.can_split(
  self,
  parent: Id<Cohort>,
  children: [NewCohort],
  rest_weight: FishWeight,
) -> Bool {
  cohort = @cohorts.get(parent) else return false
  home = @placements.owner_of(parent) else return false
  rest = (max(cohort.live, cohort.counted) - total(children)) * rest_weight.units
  children.size > 0
    and total(children) <= min(cohort.live, cohort.counted)
    and @has_free_labels(children)
    and @can_gain(home, brought(children, home) + rest - mass_of(@cohorts, parent))
    and every child in children {
      child.tank == home or @can_gain(child.tank, brought(children, child.tank))
    }
}

spec fn was_born(before: Ledger, after: Ledger, parent: Id<Cohort>, child: NewCohort) -> Bool {
  after.cohort_named(child.label) is some(id)
    and not before.cohorts.has(id)
    and after.has_new(id, child)
    and after.families.owner_of(id) == parent
}

pub spec fn was_split(
  before: Ledger,
  after: Ledger,
  parent: Id<Cohort>,
  children: [NewCohort],
  rest_weight: FishWeight,
) -> Bool {
  identical(after.tanks, before.tanks)
    and before.cohorts.get(parent) is some(was)
    and after.cohorts.get(parent)
      == was.after_weighing(rest_weight).after_passing_on(total(children))
    and stays_put(before, after, parent)
    and after.families.owner_of(parent) == before.families.owner_of(parent)
    and every child in children { was_born(before, after, parent, child) }
    and every id: Id<Cohort> {
      id == parent
        or is_untouched(before, after, id)
        or any child in children { after.cohort_named(child.label) == id }
    }
}

pub spec fn Ledger.can_lose(self, id: Id<Cohort>, losses: Losses) -> Bool {
  @is_open(id)
    and @cohorts.get(id) is some(cohort)
    and losses.deaths + losses.culls <= min(cohort.live, cohort.counted)
    and losses.written_off <= max(cohort.live - cohort.counted, 0)
}

pub spec fn was_lost(
  before: Ledger,
  after: Ledger,
  id: Id<Cohort>,
  losses: Losses,
  date: time.Date,
) -> Bool {
  changes_only(before, after, id)
    and stays_put(before, after, id)
    and before.cohorts.get(id) is some(was)
    and after.cohorts.get(id) == was.after_losses(losses, date)
}

pub spec fn Ledger.can_add_found(self, id: Id<Cohort>, count: Int) -> Bool {
  @cohorts.get(id) is some(cohort)
    and count <= cohort.counted - cohort.live
    and cohort.start + count <= 999_999_999
}

pub spec fn was_found(before: Ledger, after: Ledger, id: Id<Cohort>, count: Int) -> Bool {
  changes_only(before, after, id)
    and stays_put(before, after, id)
    and before.cohorts.get(id) is some(was)
    and after.cohorts.get(id) == was.after_finding(count)
}

spec fn fish_shipped(shipments: Map<Id<Cohort>, List<Shipment>>, lot: Id<Cohort>) -> Int {
  if shipments.get(lot) is some(made) { made.sum(shipment => shipment.fish) } else { 0 }
}

pub spec fn keeps_shipments(before: Ledger, after: Ledger) -> Bool {
  identical(after.shipments, before.shipments)
}

// The lot has one more shipment, and every earlier one is as it was.
spec fn adds_shipment(before: Ledger, after: Ledger, lot: Id<Cohort>) -> Bool {
  after.shipments_of(lot).size == before.shipments_of(lot).size + 1
    and before.shipments_of(lot).is_prefix_of(after.shipments_of(lot))
    and every other: Id<Cohort> {
      other == lot or after.shipments_of(other) == before.shipments_of(other)
    }
}

pub spec fn Ledger.can_ship(self, id: Id<Cohort>, fish: Int) -> Bool {
  @cohorts.get(id) is some(cohort) and 1 <= fish <= min(cohort.live, cohort.counted)
}

pub spec fn was_shipped(
  before: Ledger,
  after: Ledger,
  id: Id<Cohort>,
  to: Label,
  fish: Int,
  milligrams: Int,
) -> Bool {
  changes_only(before, after, id)
    and stays_put(before, after, id)
    and before.cohorts.get(id) is some(was)
    and after.cohorts.get(id) == was.after_shipping(fish)
    and before.lots.owner_of(id) is some(lot)
    and adds_shipment(before, after, lot)
    and after.shipments_of(lot).last() is some(added)
    and added.to == to
    and added.fish == fish
    and added.mass == milligrams
}

// The books and the latest count both have this many.
pub spec fn Ledger.has_exactly(self, id: Id<Cohort>, fish: Int) -> Bool {
  @cohorts.get(id) is some(cohort) and cohort.live == fish and cohort.counted == fish
}

// Nothing is left of the cohort, by the books or by count, and it holds no tank.
pub spec fn was_all_shipped(
  before: Ledger,
  after: Ledger,
  id: Id<Cohort>,
  to: Label,
  fish: Int,
  milligrams: Int,
) -> Bool {
  was_shipped(before, after, id, to, fish, milligrams)
    and not after.is_open(id)
    and after.placements.owner_of(id) is none
}

pub spec fn was_counted(before: Ledger, after: Ledger, id: Id<Cohort>, counted: Count) -> Bool {
  changes_only(before, after, id)
    and stays_put(before, after, id)
    and before.cohorts.get(id) is some(was)
    and after.cohorts.get(id) == was.after_count(counted)
}

pub spec fn was_weighed(before: Ledger, after: Ledger, id: Id<Cohort>, weight: FishWeight) -> Bool {
  changes_only(before, after, id)
    and stays_put(before, after, id)
    and before.cohorts.get(id) is some(was)
    and after.cohorts.get(id) == was.after_weighing(weight)
}

spec fn is_in_its_lot(
  lots: Groups<Cohort, Cohort>,
  families: Groups<Cohort, Cohort>,
  id: Id<Cohort>,
) -> Bool {
  lots.owner_of(id) is some(lot)
    and families.owner_of(lot) is none
    and if families.owner_of(id) is some(parent) { lots.owner_of(parent) == lot } else { lot == id }
}

// What a cohort has kept is the fish that it was stocked or split off with, less those passed on.
pub type Figure = kept | found | live | dead | culled | shipped | missing | extra

pub spec fn figure_of(cohorts: Cohorts, id: Id<Cohort>, figure: Figure) -> Int {
  cohort = cohorts.get(id) else return 0
  match figure {
    :kept => cohort.start - cohort.found - cohort.passed
    :found => cohort.found
    :live => cohort.live
    :dead => cohort.dead
    :culled => cohort.culled
    :shipped => cohort.shipped
    :missing => max(cohort.live - cohort.counted, 0)
    :extra => max(cohort.counted - cohort.live, 0)
  }
}

pub spec fn lot_total(
  lots: Groups<Cohort, Cohort>,
  cohorts: Cohorts,
  lot: Id<Cohort>,
  figure: Figure,
) -> Int {
  lots.members_of(lot).sum(id => figure_of(cohorts, id, figure))
}
