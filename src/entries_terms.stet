// The terms of the claims about an entry. They look its labels up, work out a shipment's fish and
// weight for themselves, and leave the rest to the ledger's own terms.
part of entries

// This is negative if the latest count found extra fish.
spec fn missing_from(state: Ledger, id: Id<Cohort>) -> Int {
  if state.cohorts.get(id) is some(cohort) { cohort.live - cohort.counted } else { 0 }
}

spec fn shipped_from(state: Ledger, id: Id<Cohort>) -> Int {
  if state.cohorts.get(id) is some(cohort) { cohort.shipped } else { 0 }
}

// The action is a fresh count of this very cohort, or writes off or finds some of its fish.
spec fn Action.may_settle(self, state: Ledger, id: Id<Cohort>) -> Bool {
  match self {
    :count(fresh) => state.cohort_named(fresh.cohort) == id
    :lose(loss) => state.cohort_named(loss.cohort) == id and loss.losses.written_off > 0
    :add_found(found) => state.cohort_named(found.cohort) == id
    else => false
  }
}

spec fn Action.ships_from(self, state: Ledger, id: Id<Cohort>) -> Bool {
  match self {
    :ship(shipping) => state.cohort_named(shipping.cohort) == id
    :ship_all(load) => state.cohort_named(load.cohort) == id
    else => false
  }
}

spec fn Entry.is_losses_of(self, state: Ledger, id: Id<Cohort>, date: time.Date) -> Bool {
  @date == date and @action is :lose(loss) and state.cohort_named(loss.cohort) == id
}

spec fn Batch.has_tank(self, state: Ledger) -> Bool { state.tank_named(@tank) is not none }

// This is only used of a batch that `has_tank`.
spec fn Batch.new_cohort_in(self, state: Ledger) -> NewCohort {
  tank = state.tank_named(@tank) else Id.from_number<Tank>(0)
  NewCohort { label: @label, count: @count, weight: @grams, tank }
}

spec fn Split.children_in(self, state: Ledger) -> [NewCohort] {
  @children.map(batch => batch.new_cohort_in(state))
}

// Kilograms make so many whole fish, and one more if at least half of one is left over.
spec fn fish_in(amount: Amount, weight: FishWeight) -> Int {
  match amount {
    :fish(count) => count
    :kilograms(kilograms) => {
      milligrams = kilograms.units * 1000
      milligrams / weight.units
        + if 2 * (milligrams % weight.units) >= weight.units { 1 } else { 0 }
    }
  }
}

spec fn milligrams_in(amount: Amount, weight: FishWeight) -> Int {
  match amount {
    :fish(count) => count * weight.units
    :kilograms(kilograms) => kilograms.units * 1000
  }
}

spec fn milligrams_loaded(fish: Int, weight: LoadWeight) -> Int {
  match weight {
    :grams_each(grams) => fish * grams.units
    :kilograms(kilograms) => kilograms.units * 1000
  }
}

// The mean is at least half a milligram, and isn't as much as half a milligram above the largest.
spec fn has_possible_mean(fish: Int, weight: LoadWeight) -> Bool {
  fish <= 2 * milligrams_loaded(fish, weight) < (2 * 999_999_999 + 1) * fish
}

pub spec fn Action.is_allowed(self, state: Ledger) -> Bool {
  match self {
    :add_tank(tank) => state.tank_named(tank.label) is none
    :retire(label) => state.tank_named(label) is some(tank)
      and every id: Id<Cohort> { state.placements.owner_of(id) != tank }
    :stock(batch) => batch.has_tank(state) and state.can_stock(batch.new_cohort_in(state))
    :move(move) => state.cohort_named(move.cohort) is some(id)
      and state.tank_named(move.to) is some(to)
      and state.can_move(id, to)
    :split(split) => state.cohort_named(split.cohort) is some(id)
      and split.children.all(batch => batch.has_tank(state))
      and state.can_split(id, split.children_in(state), split.rest_grams)
    :lose(loss) => state.cohort_named(loss.cohort) is some(id) and state.can_lose(id, loss.losses)
    :count(fresh) => state.cohort_named(fresh.cohort) is some(id) and state.is_open(id)
    :weigh(weighing) => state.cohort_named(weighing.cohort) is some(id) and state.is_open(id)
    :add_found(found) =>
      state.cohort_named(found.cohort) is some(id) and state.can_add_found(id, found.count)
    :ship(shipping) => state.cohort_named(shipping.cohort) is some(id)
      and state.can_ship(id, fish_in(shipping.amount, shipping.grams))
    :ship_all(load) => state.cohort_named(load.cohort) is some(id)
      and state.has_exactly(id, load.fish)
      and has_possible_mean(load.fish, load.weight)
  }
}

pub spec fn Entry.was_applied(self, before: Ledger, after: Ledger) -> Bool {
  match @action {
    :add_tank(tank) =>
      after.tank_named(tank.label) is some(id) and ledger.was_added(before, after, id, tank)
    :retire(label) => before.tank_named(label) is some(id) and ledger.was_retired(before, after, id)
    :stock(batch) => after.cohort_named(batch.label) is some(id)
      and ledger.was_stocked(before, after, id, batch.new_cohort_in(before))
    :move(move) => before.cohort_named(move.cohort) is some(id)
      and before.tank_named(move.to) is some(to)
      and ledger.was_moved(before, after, id, to)
    :split(split) => before.cohort_named(split.cohort) is some(id)
      and ledger.was_split(before, after, id, split.children_in(before), split.rest_grams)
    :lose(loss) => before.cohort_named(loss.cohort) is some(id)
      and ledger.was_lost(before, after, id, loss.losses, @date)
    :count(fresh) => before.cohort_named(fresh.cohort) is some(id)
      and ledger.was_counted(before, after, id, fresh.counted)
    :weigh(weighing) => before.cohort_named(weighing.cohort) is some(id)
      and ledger.was_weighed(before, after, id, weighing.grams)
    :add_found(found) => before.cohort_named(found.cohort) is some(id)
      and ledger.was_found(before, after, id, found.count)
    :ship(shipping) => {
      fish = fish_in(shipping.amount, shipping.grams)
      milligrams = milligrams_in(shipping.amount, shipping.grams)
      before.cohort_named(shipping.cohort) is some(id)
        and ledger.was_shipped(before, after, id, shipping.to, fish, milligrams)
    }
    :ship_all(load) => {
      milligrams = milligrams_loaded(load.fish, load.weight)
      before.cohort_named(load.cohort) is some(id)
        and ledger.was_all_shipped(before, after, id, load.to, load.fish, milligrams)
    }
  }
}
