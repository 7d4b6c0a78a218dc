// Compares the ledger with the plain model.
import ./lots
import ./model {
  Account, Brood, CohortName, Few, Fish, Limit, Model, Record, Room, Step, TankName, Truck, Weight,
  opening,
}
import ./units

fn label(name: Str) -> Label { Label.of(name) else panic("a name is a label") }

fn grams(weight: Weight) -> FishWeight { units.Grams.units(weight.milligrams()) }

fn batch_of(fish: Fish) -> Batch {
  Batch {
    label: label(fish.name.name),
    count: fish.count,
    grams: grams(fish.weight),
    tank: label(fish.tank.name),
  }
}

fn action_of(step: Step, books: Model) -> Action {
  match step {
    :add_tank(tank, room) =>
      :add_tank(Tank { label: label(tank.name), liters: room.liters, limit: room.limit })
    :retire(tank) => :retire(label(tank.name))
    :stock(fish) => :stock(batch_of(fish))
    :move(name, tank) => :move(Move { cohort: label(name.name), to: label(tank.name) })
    :split(name, brood, rest) => {
      children = brood.map(fish => batch_of(fish))
      :split(Split { cohort: label(name.name), children, rest_grams: grams(rest) })
    }
    :lose(name, deaths, culls, written_off) =>
      :lose(Loss { cohort: label(name.name), losses: Losses { deaths, culls, written_off } })
    :count(name, counted) => :count(FreshCount { cohort: label(name.name), counted })
    :weigh(name, weight) => :weigh(Weighing { cohort: label(name.name), grams: grams(weight) })
    :add_found(name, count) => :add_found(FoundFish { cohort: label(name.name), count })
    :ship(name, truck) => {
      amount: Amount = match truck.load {
        :fish(count) => :fish(count)
        :grams(payload) => :kilograms(units.Kilograms.units(payload))
      }

      to = label(truck.place.spelled(truck.is_upper))
      :ship(Shipping { cohort: label(name.name), to, amount, grams: grams(truck.weight) })
    }
    :ship_all(name, truck) => {
      weight: LoadWeight = match truck.scale {
        :each_fish(mean) => :grams_each(grams(mean))
        :grams(payload) => :kilograms(units.Kilograms.units(payload))
      }

      // An entry has at least one fish, even for a cohort that has none.
      fish = if books.records.has(name) { max(books.live(name), 1) } else { 1 }
      to = label(truck.place.spelled(truck.is_upper))
      :ship_all(LastLoad { cohort: label(name.name), to, fish, weight })
    }
  }
}

fn expect_same(state: Ledger, model: Model) {
  expect state.tanks.by_id.size() == model.tanks.size
    and state.cohorts.by_id.size() == model.records.size
  for tank, _ in model.tanks {
    expect state.biomass(state.find_tank(label(tank.name))) == model.milligrams_in(tank)
  }

  for name, record in model.records {
    id = state.find_cohort(label(name.name))
    cohort = state.cohorts.at(id)
    expect (cohort.start, cohort.found, cohort.live, cohort.dead, cohort.culled)
      == (record.start, record.found, model.live(name), record.dead, record.culled)
    expect cohort.shipped == record.shipped
    expect cohort.counted == record.counted
      and cohort.balances() == (record.counted == model.live(name))
    home = if model.is_open(name) { some(state.find_tank(label(record.tank.name))) } else { none }
    expect state.placements.owner_of(id) == home
    expect cohort.weight.units == record.milligrams
      and cohort.losses_date == record.losses_dates.last()
    expect state.families.owner_of(id)
      == record.parent.map(parent => state.find_cohort(label(parent.name)))
  }
}

fn expect_same_lots(state: Ledger, model: Model) {
  report = lots.all(state)
  expect report.map(lot => Text(lot.label)) == model.lots().map(name => Text(name.name))
  for at, name in model.lots() {
    lots.Lot { stocked, found, live, dead, culled, shipped, missing, extra, .. } = report[at]
    account = model.account(name)
    expect Account { stocked, found, live, dead, culled, shipped, missing, extra } == account
    expect stocked + found == live + dead + culled + shipped
    expect report[at].survival() == account.survival()

    destinations = report[at].destinations
    expect destinations.map(total => (Text(total.label), total.fish, Int(total.mass)))
      == model.destinations(name)
    expect destinations.sum(total => total.fish) == shipped
  }
}

// The ledger and the model, which take each step together. Each step has a date of its own.
type Pair {
  state: Ledger = Ledger.new(),
  model: Model = Model {},
  date: time.Date = time.Date { year: 2027, month: 1, day: 7 },
}

fn Pair.try_step(edit self, step: Step) {
  @date = @date.plus_days(1) else panic("no test is that long")
  entry = Entry { date: @date, action: action_of(step, @model) }
  expect json.decode_saved<Entry>(json.encode(entry)) == entry

  var is_accepted = true
  entry.apply(edit @state) catch _ { is_accepted = false }
  expected = @model.after(step, @date)
  expect is_accepted == (expected is not none)
  @model = expected else @model
  expect_same(@state, @model)
  expect_same_lots(@state, @model)
}

test "the ledger agrees with a plain model" (steps: List<Step>) {
  var pair = Pair {}
  for step in opening + steps { pair.try_step(step) }
}

// Among random steps, a split with many children nearly always repeats a label or runs out of fish.
// Here the labels are free and the fish are there, so it's the tanks' limits that decide.
test "a split into many size classes agrees with the model" (
  brood: Brood,
  rest: Weight,
  staying: Few,
  limits: [Limit; 3],
  neighbor: Fish,
) {
  var pair = Pair {}
  for tank in TankName.all {
    pair.try_step(:add_tank(tank, Room { liters: 6, limit: limits[Int(tank)] }))
  }

  count = max(brood.sum(fish => fish.count) + staying, 1)
  _ = pair.state.stock("a", count, 0.1, pair.state.find_tank("t1"))
  pair.model.records[:a] = Record { start: count, counted: count, milligrams: 100, tank: :t1 }
  pair.try_step(:stock(Fish { ..neighbor, name: :b }))

  children = List.filled_by(brood.size, at => Fish { ..brood[at], name: CohortName.all[2 + at] })
  pair.try_step(:split(:a, children, rest))
}

// Random steps seldom make a family three deep, and then do something to each of its cohorts.
test "lots with several generations agree with the model" (trucks: [Truck; 5], steps: List<Step>) {
  var pair = Pair {}
  for step in model.generations(trucks) + steps { pair.try_step(step) }
}

test "an entry's description leaves out nothing that's saved" (step: Step) {
  entry = Entry { date: Pair {}.date, action: action_of(step, Model {}) }
  line = json.encode(entry)
  for at in 0..line.size {
    changed = concat([line.bytes[..at], "7", line.bytes[at + 1..]])
    other = json.decode<Entry>(changed) catch _ { continue }
    expect other.action == entry.action or other.action.describe() != entry.action.describe()
  }
}
