// What a technician can record, and what each entry does to the ledger. Entries name tanks and
// cohorts by their labels, so that a person can read the file.
part entries_terms

import idmap { Id }
import json { Json }
import time
import ./cohort { Cohort, Losses }
import ./ledger { Ledger, NewCohort }
import ./shipment { Amount, LoadWeight, Truckload }
import ./tank { Tank }
import ./units { Count, FishWeight, Label, SomeCount, grams_text, kilograms_text, label_key }

// A new cohort, and the tank that it goes into.
pub data Batch { label: Label, count: SomeCount, grams: FishWeight, tank: Label }

pub data Move { cohort: Label, to: Label }
pub data Split { cohort: Label, children: List<Batch>, rest_grams: FishWeight }
pub data Loss { cohort: Label, losses: Losses }
pub data FreshCount { cohort: Label, counted: Count }
pub data Weighing { cohort: Label, grams: FishWeight }
pub data FoundFish { cohort: Label, count: SomeCount }

// `grams` is the mean weight of the fish that leave.
pub data Shipping { cohort: Label, to: Label, amount: Amount, grams: FishWeight }

// `fish` is all that the cohort had. It's saved so that the entry can be read by itself.
pub data LastLoad { cohort: Label, to: Label, fish: SomeCount, weight: LoadWeight }

pub type Action =
  | add_tank(Tank)
  | retire(Label)
  | stock(Batch)
  | move(Move)
  | split(Split)
  | lose(Loss)
  | count(FreshCount)
  | weigh(Weighing)
  | add_found(FoundFish)
  | ship(Shipping)
  | ship_all(LastLoad)

pub data Entry { date: time.Date, action: Action }
pub Entry is Json { is_saved = true }

// Any entry reads back as it was written.
claim every entry: Entry { json.decode_saved<Entry>(json.encode(entry)) == entry }

pub fn Entry.apply(self, edit state: Ledger) {
  claim succeeds == @action.is_allowed(old state)
  claim if fails { identical(state, old state) } else { @was_applied(old state, state) }
  claim ledger.keeps_records(old state.cohorts, state.cohorts)

  // Only a measurement can put a tank over its limit, or further over it.
  claim @action is :count(_) | :weigh(_) or ledger.overfills_no_tank(old state, state)

  // A count that disagrees can't be lost by accident, and nor can one be made up.
  claim every id: Id<Cohort> {
    missing_from(state, id) == missing_from(old state, id) or @action.may_settle(old state, id)
  }

  // A day's losses are done from its first entry of losses on, whatever is entered after that.
  claim every id: Id<Cohort> {
    every date: time.Date {
      state.has_losses_on(id, date)
        == ((old state).has_losses_on(id, date)
          or (succeeds and @is_losses_of(old state, id, date)))
    }
  }

  // No fish are put on the books that a count hadn't shown to be there.
  claim every id: Id<Cohort> {
    if (old state).cohorts.get(id) is some(was) and state.cohorts.get(id) is some(now) {
      now.start == was.start
        or (@action is :add_found(_) and 0 < now.start - was.start <= was.counted - was.live)
    }
  }

  // No fish count as shipped but by a shipment from their own cohort.
  claim every id: Id<Cohort> {
    shipped_from(state, id) == shipped_from(old state, id) or @action.ships_from(old state, id)
  }

  // A shipment adds to no tank's biomass, and no other entry changes what was shipped.
  claim if @action is :ship(_) | :ship_all(_) {
    every tank: Id<Tank> { state.load(tank) <= (old state).load(tank) }
  } else {
    ledger.keeps_shipments(old state, state)
  }

  match @action {
    :add_tank(tank) => _ = state.add_tank(tank)
    :retire(tank) => state.retire(state.find_tank(tank))
    :stock(batch) =>
      _ = state.stock(batch.label, batch.count, batch.grams, state.find_tank(batch.tank))
    :move(move) => state.move(state.find_cohort(move.cohort), state.find_tank(move.to))
    :split(split) => {
      children = split.as_children(state)
      state.split(state.find_cohort(split.cohort), children, split.rest_grams)
    }
    :lose(loss) => state.lose(state.find_cohort(loss.cohort), loss.losses, @date)
    :count(fresh) => state.count(state.find_cohort(fresh.cohort), fresh.counted)
    :weigh(weighing) => state.weigh(state.find_cohort(weighing.cohort), weighing.grams)
    :add_found(found) => state.add_found(state.find_cohort(found.cohort), found.count)
    :ship(shipping) =>
      state.ship(state.find_cohort(shipping.cohort), shipping.to, shipping.truckload())
    :ship_all(load) => state.ship_all(state.find_cohort(load.cohort), load.to, load.truckload())
  }
}

fn Split.as_children(self, state: Ledger) -> List<NewCohort> {
  claim succeeds == @children.all(batch => batch.has_tank(state))
  claim if succeeds { result == @children_in(state) }

  @children.map(batch => batch.as_new_cohort(state))
}

fn Batch.as_new_cohort(self, state: Ledger) -> NewCohort {
  claim succeeds == @has_tank(state)
  claim if succeeds { result == @new_cohort_in(state) }

  NewCohort { label: @label, count: @count, weight: @grams, tank: state.find_tank(@tank) }
}

fn Shipping.truckload(self) -> Truckload {
  claim result.fish == fish_in(@amount, @grams) and result.mass() == milligrams_in(@amount, @grams)

  @amount.truckload(@grams)
}

fn LastLoad.truckload(self) -> Truckload {
  claim result.fish == @fish and result.mass() == milligrams_loaded(@fish, @weight)
  claim (0.001 <= result.mean <= 999_999.999) == has_possible_mean(@fish, @weight)

  @weight.truckload(@fish)
}

// Returns true if the action is about the cohort with this label.
pub fn Action.involves(self, cohort: Label) -> Bool {
  labels: List<Label> = match self {
    :add_tank(_) | :retire(_) => []
    :stock(batch) => [batch.label]
    :move(move) => [move.cohort]
    :split(split) => split.children.map(batch => batch.label) + [split.cohort]
    :lose(loss) => [loss.cohort]
    :count(fresh) => [fresh.cohort]
    :weigh(weighing) => [weighing.cohort]
    :add_found(found) => [found.cohort]
    :ship(shipping) => [shipping.cohort]
    :ship_all(load) => [load.cohort]
  }

  labels.any(label => label_key(label) == label_key(cohort))
}

pub fn Action.describe(self) -> Text {
  match self {
    :add_tank(tank) =>
      "Added tank {tank.label}: {tank.liters.with_commas()} L, up to {tank.limit.with_commas()} g/L"
    :retire(tank) => "Retired tank {tank}"
    :stock(batch) => "Stocked {batch.describe()}"
    :move(move) => "Moved {move.cohort} to {move.to}"
    :split(split) => split.describe()
    :lose(loss) => "Losses in {loss.cohort}: {describe_losses(loss.losses)}"
    :count(fresh) => "Counted {fresh.counted.with_commas()} in {fresh.cohort}"
    :weigh(weighing) => "Weighed {weighing.cohort} at {grams_text(weighing.grams)} g"
    :add_found(found) => "Found {found.count.with_commas()} in {found.cohort}"
    :ship(shipping) =>
      "Shipped {describe_shipment(shipping.cohort, shipping.to, shipping.truckload())}"
    :ship_all(load) => "Shipped all {describe_shipment(load.cohort, load.to, load.truckload())}"
  }
}

fn Split.describe(self) -> Text {
  children = @children.map(batch => batch.describe()).join(", ")
  "Split from {@cohort}: {children}; any left at {grams_text(@rest_grams)} g"
}

fn describe_shipment(from: Label, to: Label, truckload: Truckload) -> Text {
  (fish, mass) = (truckload.fish.with_commas(), kilograms_text(truckload.mass()))
  typed = if truckload.kilograms is some(kilograms) {
    "loaded as {kilograms.text().without_trailing_zeros()} kg "
  } else {
    ""
  }

  "{fish} fish ({mass} kg) from {from} to {to}, {typed}at {grams_text(truckload.mean)} g"
}

fn Batch.describe(self) -> Text {
  "{@label} ({@count.with_commas()} at {grams_text(@grams)} g) in {@tank}"
}

fn describe_losses(losses: Losses) -> Text {
  taken_out = "{losses.deaths.with_commas()} dead, {losses.culls.with_commas()} culled"
  if losses.written_off == 0 { return taken_out }
  "{taken_out}, {losses.written_off.with_commas()} missing written off"
}
