// The tanks, the cohorts in them, and the rules for changing both. This module knows nothing about
// the screen or the file. A change that's refused fails with a Refusal, and changes nothing.
part ledger_terms, proofs/ledger

import idmap { Groups, Id, NamedIdMap }
import time
import ./cohort { Cohort, Losses }
import ./proofs/group_sums { one_member_changed, share }
import ./refusal { Refusal }
import ./shipment { Shipment, Truckload }
import ./tank { Tank }
import ./units { Count, FishWeight, Label, Milligrams, SomeCount, label_key, max_number }

// A cohort that's about to be stocked, or split from another as its child.
pub data NewCohort { label: Label, count: SomeCount, weight: FishWeight, tank: Id<Tank> }

fn NewCohort.biomass(self) -> Milligrams { i128(@count) * @weight.units }

pub type Cohorts = NamedIdMap<Text, Cohort>

// Tanks and cohorts are named by their `label_key`.
pub type Ledger {
  pub readonly tanks: NamedIdMap<Text, Tank> = NamedIdMap.new(),
  pub readonly cohorts: Cohorts = NamedIdMap.new(),
  pub readonly placements: Groups<Tank, Cohort> = Groups.new(),
  // Links each parent with its children.
  pub readonly families: Groups<Cohort, Cohort> = Groups.new(),
  // Links each stocked cohort with every cohort of its lot, itself included.
  pub readonly lots: Groups<Cohort, Cohort> = Groups.new(),
  // Each lot's shipments, in the order that they were made.
  shipments: Map<Id<Cohort>, List<Shipment>> = Map(),
  // Each day on which a cohort had an entry of losses. This grows daily, so it's kept out of
  // Cohort, which is copied for every entry.
  loss_days: Set<(Id<Cohort>, time.Date)> = Set(),
}
  // No cohort is in a tank that has been retired, and no link dangles.
  claim @placements.joins(@tanks.by_id, @cohorts.by_id)
  claim @families.joins(@cohorts.by_id, @cohorts.by_id)
  // Every open cohort is in a tank, and no other is. A member of Groups can't have two owners.
  claim every id: Id<Cohort> {
    if @cohorts.get(id) is some(cohort) {
      (cohort.live > 0 or cohort.counted > 0) == (@placements.owner_of(id) is not none)
    }
  }
  // The board names the selected row by its label, which finds that very tank or cohort.
  claim every id: Id<Tank> {
    if @tanks.get(id) is some(tank) {
      known_key(tank.label) is some(key) and @tanks.find(key) == id
    }
  }
  claim every id: Id<Cohort> {
    if @cohorts.get(id) is some(cohort) {
      known_key(cohort.label) is some(key) and @cohorts.find(key) == id
    }
  }
  // A parent's children, less the fish found in them since, are exactly the fish that left it.
  claim every id: Id<Cohort> {
    if @cohorts.get(id) is some(parent) { parent.passed == children_total(@families, @cohorts, id) }
  }
  // A stocked cohort begins a lot, and any other is in its parent's. It can't be in two.
  claim @lots.joins(@cohorts.by_id, @cohorts.by_id)
  claim every id: Id<Cohort> {
    if @cohorts.has(id) { is_in_its_lot(@lots, @families, id) }
  }
  // Splits stay within a lot, so its cohorts have kept just the fish that were stocked.
  claim every lot: Id<Cohort> {
    lot_total(@lots, @cohorts, lot, :kept)
      == if @lots.owner_of(lot) == lot { first_count(@cohorts, lot) } else { 0 }
  }
  // A lot's shipments are exactly the fish that its cohorts have shipped.
  claim every lot: Id<Cohort> {
    fish_shipped(@shipments, lot) == lot_total(@lots, @cohorts, lot, :shipped)
  }
  // Nothing makes the counts balance by dropping a cohort, forgetting a loss or changing its start,
  // other than by found fish. Nor does a label ever come to mean another cohort.
  claim every method { keeps_records(old @cohorts, @cohorts) }

pub fn Ledger.new() -> Ledger { Ledger {} }

pub fn Ledger.find_tank(self, label: Label) -> Id<Tank> {
  @tanks.find(label_key(label)) else fail Refusal.no_such_tank(label)
}

pub fn Ledger.find_cohort(self, label: Label) -> Id<Cohort> {
  @cohorts.find(label_key(label)) else fail Refusal.no_such_cohort(label)
}

pub fn Ledger.biomass(self, tank: Id<Tank>) -> Milligrams {
  claim result == @load(tank)

  @placements.members_of(tank).sum(id => @cohorts.at(id).biomass())
}

// A lot is known by its stocked cohort.
pub fn Ledger.lot_of(self, cohort: Id<Cohort>) -> Id<Cohort> {
  require @cohorts.has(cohort)

  @lots.owner_of(cohort) else panic("every cohort is in a lot")
}

pub fn Ledger.shipments_of(self, lot: Id<Cohort>) -> [Shipment] { @shipments.get(lot) else [] }

pub fn Ledger.has_losses_on(self, cohort: Id<Cohort>, date: time.Date) -> Bool {
  @loss_days.has((cohort, date))
}

pub fn Ledger.add_tank(edit self, tank: Tank) -> Id<Tank> {
  claim succeeds == ((old self).tank_named(tank.label) is none)
  claim if fails { identical(self, old self) } else { was_added(old self, self, result, tank) }

  @tanks.add(label_key(tank.label), tank) else fail Refusal.label_taken(tank.label)
}

pub fn Ledger.retire(edit self, tank: Id<Tank>) {
  require @tanks.has(tank)
  claim fails == any id: Id<Cohort> { (old @placements).owner_of(id) == tank }
  claim if fails { identical(self, old self) } else { was_retired(old self, self, tank) }

  if not @placements.members_of(tank).is_empty() { fail Refusal.not_empty(@tanks.at(tank).label) }
  _ = @tanks.remove(tank)
}

// Adds a cohort that has come from outside the hatchery's tanks.
pub fn Ledger.stock(
  edit self,
  label: Label,
  count: SomeCount,
  weight: FishWeight,
  tank: Id<Tank>,
) -> Id<Cohort> {
  require @tanks.has(tank)
  claim overfills_no_tank(old self, self)
  claim succeeds == (old self).can_stock(NewCohort { label, count, weight, tank })
  claim if fails {
    identical(self, old self)
  } else {
    was_stocked(old self, self, result, NewCohort { label, count, weight, tank })
  }

  cohort = Cohort.new(label, count, weight)
  @check_room(tank, cohort.biomass())
  id = @cohorts.add(label_key(label), cohort) else fail Refusal.label_taken(label)
  @placements.put(tank, id)
  @lots.put(id, id)
  proof one_child_changed(old @families, old @cohorts, @families, @cohorts, id)
  proof one_mass_changed(old @placements, old @cohorts, @placements, @cohorts, id)
  proof one_lot_member_changed(old @lots, old @cohorts, @lots, @cohorts, id)
  id
}

pub fn Ledger.move(edit self, cohort: Id<Cohort>, to: Id<Tank>) {
  require @cohorts.has(cohort) and @tanks.has(to)
  claim overfills_no_tank(old self, self)
  claim succeeds == (old self).can_move(cohort, to)
  claim if fails { identical(self, old self) } else { was_moved(old self, self, cohort, to) }

  if @home(cohort) == to { fail Refusal.already_there(@tanks.at(to).label) }
  @check_room(to, @cohorts.at(cohort).biomass())
  @placements.put(to, cohort)
  proof one_mass_changed(old @placements, old @cohorts, @placements, @cohorts, cohort)
}

// Makes all of the children or none. Grading changes the mean weight of the fish that stay in the
// parent too, which becomes `rest_weight`.
pub fn Ledger.split(edit self, parent: Id<Cohort>, children: [NewCohort], rest_weight: FishWeight) {
  require @cohorts.has(parent) and children.all(child => @tanks.has(child.tank))
  claim overfills_no_tank(old self, self)
  claim succeeds == (old self).can_split(parent, children, rest_weight)
  claim if fails {
    identical(self, old self)
  } else {
    was_split(old self, self, parent, children, rest_weight)
  }

  home = @home(parent)
  before = @cohorts.at(parent)
  if children.is_empty() { fail Refusal.no_children }
  leaving = children.sum(child => i128(child.count))
  if leaving > before.on_hand() { fail Refusal.too_few_fish(before.label, before.on_hand()) }
  @check_labels(children)

  var weighed = copy before
  weighed.weigh(rest_weight)
  var rest = copy weighed
  rest.pass_on(Int(leaving))
  @check_room(home, arriving(children, home) + rest.biomass() - before.biomass())
  for at, child in children {
    invariant every done in children[..at] {
      done.tank == home or @has_room_for(done.tank, @load(done.tank) + brought(children, done.tank))
    }

    if child.tank != home { @check_room(child.tank, arriving(children, child.tank)) }
  }

  spec whole = weighed
  @update(parent, weighed)
  for at, child in children {
    invariant keeps_records(old @cohorts, @cohorts)
    invariant was_split(old self, self, parent, children[..at], rest_weight)
    invariant every tank: Id<Tank> {
      @load_besides(tank, parent)
        == (old self).load_besides(tank, parent) + brought(children[..at], tank)
    }

    @split_off(parent, child)

    // These steps make the proof of `was_split` quick.
    prove total(children[..at + 1]) == total(children[..at]) + child.count
    prove @cohorts.get(parent) == whole.after_passing_on(total(children[..at + 1]))
    prove every done in children[..at] { was_born(old self, self, parent, done) }
  }

  // So each tank has ended up with the weight that was checked above.
  prove mass_of(@cohorts, parent) == rest.biomass()
  prove every tank: Id<Tank> {
    brought(children, tank) == 0 or children.any(child => child.tank == tank)
  }
}

// The biomass that these children bring to a tank.
fn arriving(children: [NewCohort], tank: Id<Tank>) -> Milligrams {
  claim result == brought(children, tank)

  children.sum(child => if child.tank == tank { child.biomass() } else { 0 })
}

fn Ledger.check_labels(self, children: [NewCohort]) {
  claim succeeds == @has_free_labels(children)

  var seen = Set<Text>()
  for at, child in children {
    invariant @has_free_labels(children[..at])
    invariant every key: Text {
      seen.has(key) == any i in 0..at { label_key(children[i].label) == key }
    }

    key = label_key(child.label)
    if @cohorts.find(key) is not none or not seen.add(key) { fail Refusal.label_taken(child.label) }
  }
}

fn Ledger.split_off(edit self, parent: Id<Cohort>, child: NewCohort) {
  require @cohorts.has(parent) and @tanks.has(child.tank)
  claim identical(@tanks, old @tanks)
  claim (old @cohorts).get(parent) is some(was)
    and @cohorts.get(parent) == was.after_passing_on(child.count)
  claim stays_put(old self, self, parent)
    and @families.owner_of(parent) == (old @families).owner_of(parent)
  claim was_born(old self, self, parent, child)
  claim every id: Id<Cohort> {
    id == parent or is_untouched(old self, self, id) or @cohort_named(child.label) == id
  }

  claim every tank: Id<Tank> {
    @load_besides(tank, parent)
      == (old self).load_besides(tank, parent)
        + if tank == child.tank { child.count * child.weight.units } else { 0 }
  }

  lot = @lot_of(parent)
  var rest = @cohorts.at(parent)
  rest.pass_on(child.count)
  id = @cohorts.add(label_key(child.label), Cohort.new(child.label, child.count, child.weight))
    else panic("a split checks its labels first")
  @placements.put(child.tank, id)
  @lots.put(lot, id)
  proof one_mass_changed(old @placements, old @cohorts, @placements, @cohorts, id)
  proof one_lot_member_changed(old @lots, old @cohorts, @lots, @cohorts, id)
  spec placements = @placements
  spec cohorts = @cohorts
  @families.put(parent, id)
  @cohorts.at(parent) = rest
  if not rest.is_open() { _ = @placements.remove_member(parent) }
  proof one_mass_changed(placements, cohorts, @placements, @cohorts, parent)
  proof one_lot_member_changed(@lots, cohorts, @lots, @cohorts, parent)
  proof one_child_changed(old @families, old @cohorts, @families, @cohorts, id)

  // The new child has no children of its own.
  prove (old @families).members_of(id).is_empty()

  // It adds to its parent's total, and to no other.
  prove every other: Id<Cohort> {
    children_total(@families, @cohorts, other)
      == children_total(old @families, old @cohorts, other)
        + if other == parent { child.count } else { 0 }
  }
}

pub fn Ledger.lose(edit self, cohort: Id<Cohort>, losses: Losses, date: time.Date) {
  require @cohorts.has(cohort)
  claim succeeds == (old self).can_lose(cohort, losses)
  claim if fails {
    identical(self, old self)
  } else {
    was_lost(old self, self, cohort, losses, date)
  }

  claim every tank: Id<Tank> { @load(tank) <= (old self).load(tank) }

  var changed = @cohort_if_open(cohort)
  changed.lose(losses, date)
  @update(cohort, changed)
  @loss_days.add((cohort, date))
}

// A tank's biomass already includes extra fish, so there's no limit to check.
pub fn Ledger.add_found(edit self, cohort: Id<Cohort>, count: SomeCount) {
  require @cohorts.has(cohort)
  claim succeeds == (old self).can_add_found(cohort, count)
  claim if fails { identical(self, old self) } else { was_found(old self, self, cohort, count) }
  claim every tank: Id<Tank> { @load(tank) == (old self).load(tank) }

  var changed = @cohort_if_open(cohort)
  changed.add_found(count)
  @update(cohort, changed)
}

// The fish that stay keep their mean weight, whatever the truckload's is, so no tank gains.
pub fn Ledger.ship(edit self, cohort: Id<Cohort>, to: Label, truckload: Truckload) {
  require @cohorts.has(cohort)
  claim succeeds == (old self).can_ship(cohort, truckload.fish)
  claim if fails {
    identical(self, old self)
  } else {
    was_shipped(old self, self, cohort, to, truckload.fish, truckload.mass())
  }

  claim every tank: Id<Tank> { @load(tank) <= (old self).load(tank) }

  lot = @lot_of(cohort)
  var rest = @cohort_if_open(cohort)
  rest.ship(truckload.fish)

  // This can't use `update`, as the cohort and its lot's shipments have to change together.
  shipment = Shipment { to, fish: truckload.fish, mass: truckload.mass() }
  @shipments.get_or_insert(lot, []).push(shipment)
  if not rest.is_open() { _ = @placements.remove_member(cohort) }
  @cohorts.at(cohort) = rest
  proof one_mass_changed(old @placements, old @cohorts, @placements, @cohorts, cohort)
  proof one_lot_member_changed(@lots, old @cohorts, @lots, @cohorts, cohort)
}

// Ships the truckload only if it's every fish, so that it closes the cohort.
pub fn Ledger.ship_all(edit self, cohort: Id<Cohort>, to: Label, truckload: Truckload) {
  require @cohorts.has(cohort) and 1 <= truckload.fish <= max_number
  claim succeeds
    == ((old self).has_exactly(cohort, truckload.fish) and 0.001 <= truckload.mean <= 999_999.999)
  claim if fails {
    identical(self, old self)
  } else {
    was_all_shipped(old self, self, cohort, to, truckload.fish, truckload.mass())
  }

  claim every tank: Id<Tank> { @load(tank) <= (old self).load(tank) }

  Truckload { fish, mean, .. } = truckload
  @cohort_if_open(cohort).check_is_all(fish)
  if FishWeight.of(mean) is none { fail Refusal.mean_out_of_range(fish, mean) }
  @ship(cohort, to, truckload)
}

// A count and a weight are facts, so they're accepted even if they put a tank over its limit.
pub fn Ledger.count(edit self, cohort: Id<Cohort>, counted: Count) {
  require @cohorts.has(cohort)
  claim succeeds == (old self).is_open(cohort)
  claim if fails { identical(self, old self) } else { was_counted(old self, self, cohort, counted) }

  var changed = @cohort_if_open(cohort)
  changed.count(counted)
  @update(cohort, changed)
}

pub fn Ledger.weigh(edit self, cohort: Id<Cohort>, weight: FishWeight) {
  require @cohorts.has(cohort)
  claim succeeds == (old self).is_open(cohort)
  claim if fails { identical(self, old self) } else { was_weighed(old self, self, cohort, weight) }

  var changed = @cohort_if_open(cohort)
  changed.weigh(weight)
  @update(cohort, changed)
}

// Returns the cohort, and refuses one that's closed.
fn Ledger.cohort_if_open(self, id: Id<Cohort>) -> Cohort {
  require @cohorts.has(id)

  cohort = @cohorts.at(id)
  if not cohort.is_open() { fail Refusal.closed(cohort.label) }
  cohort
}

// Returns the tank that a cohort is in. A closed cohort has none, and can't be changed.
fn Ledger.home(self, cohort: Id<Cohort>) -> Id<Tank> {
  require @cohorts.has(cohort)

  @placements.owner_of(cohort) else fail Refusal.closed(@cohorts.at(cohort).label)
}

// Stores an open cohort's new counts, and takes it out of its tank if they close it.
fn Ledger.update(edit self, id: Id<Cohort>, take changed: Cohort) {
  proved require @cohorts.has(id) and @cohorts.at(id).is_open()
  proved require keeps_record(@cohorts.at(id), changed)
  proved require changed.label == @cohorts.at(id).label and changed.passed == @cohorts.at(id).passed
  proved require changed.shipped == @cohorts.at(id).shipped
  claim changes_only(old self, self, id) and @cohorts.get(id) == changed
  claim stays_put(old self, self, id)
  claim every tank: Id<Tank> { @load_besides(tank, id) == (old self).load_besides(tank, id) }

  if not changed.is_open() { _ = @placements.remove_member(id) }
  @cohorts.at(id) = changed
  proof one_lot_member_changed(@lots, old @cohorts, @lots, @cohorts, id)
  proof one_mass_changed(old @placements, old @cohorts, @placements, @cohorts, id)
}

// A tank that its fish have outgrown may still take a change that adds no weight.
fn Ledger.check_room(self, id: Id<Tank>, gain: Milligrams) {
  require @tanks.has(id)
  claim succeeds == (gain <= 0 or @has_room_for(id, @load(id) + gain))

  tank = @tanks.at(id)
  after = @biomass(id) + gain
  if gain > 0 and tank.is_over_limit(after) { fail Refusal.over_limit(tank, tank.density(after)) }
}
