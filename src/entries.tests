// Compares the ledger with a plain model, which is written from the spec and NOTES.md. With few
// labels, small tanks and small counts, random steps often collide and often reach a limit.
import ./units

type TankName = t1 | t2 | t3
type CohortName = a | b | c | d | e | f | g | h
type Few = Int where 0 <= it <= 4
type Several = Int where 1 <= it <= 6
type Limit = Int where 1 <= it <= 30

// Whole grams often fill a tank exactly, and then a milligram either way decides.
table Offset | milligrams: Int {
  exact      | 0
  under      | -1
  over       | 1
  half       | -500
}

data Weight { grams: Several, offset: Offset = :exact }
data Fish { name: CohortName, count: Several, weight: Weight, tank: TankName }
type Brood = List<Fish> where it.size <= 6

data Room { liters: Several, limit: Limit }

type Step =
  | add_tank(TankName, Room)
  | retire(TankName)
  | stock(Fish)
  | move(CohortName, TankName)
  | split(CohortName, Brood, rest: Weight)
  | lose(CohortName, deaths: Few, culls: Few, written_off: Few)
  | count(CohortName, Few)
  | weigh(CohortName, Weight)

data Record {
  start: Int,
  counted: Int,
  milligrams: Int,
  tank: TankName,
  parent: CohortName? = none,
  dead: Int = 0,
  culled: Int = 0,
  losses_date: time.Date? = none,
}

type Model { tanks: Map<TankName, Room> = Map(), records: Map<CohortName, Record> = Map() }

fn Weight.milligrams(self) -> Int { @grams * 1000 + @offset.milligrams }

fn Model.live(self, name: CohortName) -> Int {
  record = @records[name]
  passed = @records.values().filter(child => child.parent == name).sum(child => child.start)
  record.start - record.dead - record.culled - passed
}

fn Model.is_open(self, name: CohortName) -> Bool {
  @records.has(name) and (@live(name) != 0 or @records[name].counted != 0)
}

fn Model.milligrams_in(self, tank: TankName) -> Int {
  held = @records.keys().filter(name => @records[name].tank == tank)
  held.sum(name => max(@live(name), @records[name].counted) * @records[name].milligrams)
}

fn Model.add(edit self, fish: Fish, parent: CohortName?) -> Bool {
  if @records.has(fish.name) or not @tanks.has(fish.tank) { return false }
  @records[fish.name] = Record {
    start: fish.count,
    counted: fish.count,
    milligrams: fish.weight.milligrams(),
    tank: fish.tank,
    parent,
  }

  if parent is some(name) { @records[name].counted -= fish.count }
  true
}

// Takes the step blindly, and returns none if the outcome makes no sense.
fn Model.after(self, step: Step, date: time.Date) -> Model? {
  var next = copy self
  if step is :move(name, _)
        | :split(name, _, _)
        | :lose(name, _, _, _)
        | :count(name, _)
        | :weigh(name, _)
      and not @is_open(name) {
    return none
  }

  match step {
    :add_tank(tank, room) => {
      if @tanks.has(tank) { return none }
      next.tanks[tank] = room
    }
    :retire(tank) => _ = try next.tanks.swap_remove(tank)
    :stock(fish) => if not next.add(fish, none) { return none }
    :move(name, tank) => {
      if @records[name].tank == tank { return none }
      next.records[name].tank = tank
    }
    :split(name, brood, rest) => {
      if brood.is_empty() { return none }
      for fish in brood {
        if not next.add(fish, name) { return none }
      }

      next.records[name].milligrams = rest.milligrams()
    }
    :lose(name, deaths, culls, written_off) => {
      if written_off > 0 and @live(name) - written_off < @records[name].counted { return none }
      next.records[name].dead += deaths + written_off
      next.records[name].culled += culls
      next.records[name].counted -= deaths + culls
      next.records[name].losses_date = date
    }
    :count(name, counted) => next.records[name].counted = counted
    :weigh(name, weight) => next.records[name].milligrams = weight.milligrams()
  }

  for name, record in next.records {
    if next.live(name) < 0 or record.counted < 0 { return none }
    if next.is_open(name) and not next.tanks.has(record.tank) { return none }
  }

  is_a_measurement = step is :count(_, _) | :weigh(_, _)
  is_overfilled = next.tanks.any(
    (tank, room) => next.milligrams_in(tank)
      > max(room.limit * room.liters * 1000, @milligrams_in(tank))
  )
  if is_overfilled and not is_a_measurement { none } else { next }
}

fn label(name: Str) -> Label { Label.of(name) else panic("a name is a label") }

fn grams(weight: Weight) -> FishWeight { units.Grams.units(weight.milligrams()) }

fn Fish.batch(self) -> Batch {
  Batch { label: label(@name.name), count: @count, grams: grams(@weight), tank: label(@tank.name) }
}

fn Step.action(self) -> Action {
  match self {
    :add_tank(tank, room) =>
      :add_tank(Tank { label: label(tank.name), liters: room.liters, limit: room.limit })
    :retire(tank) => :retire(label(tank.name))
    :stock(fish) => :stock(fish.batch())
    :move(name, tank) => :move(Move { cohort: label(name.name), to: label(tank.name) })
    :split(name, brood, rest) => {
      children = brood.map(fish => fish.batch())
      :split(Split { cohort: label(name.name), children, rest_grams: grams(rest) })
    }
    :lose(name, deaths, culls, written_off) =>
      :lose(Loss { cohort: label(name.name), losses: Losses { deaths, culls, written_off } })
    :count(name, counted) => :count(FreshCount { cohort: label(name.name), counted })
    :weigh(name, weight) => :weigh(Weighing { cohort: label(name.name), grams: grams(weight) })
  }
}

fn expect_same(state: Ledger, model: Model) {
  expect state.tanks.by_id.size() == model.tanks.size
    and state.cohorts.by_id.size() == model.records.size
  for tank, _ in model.tanks {
    expect state.biomass(state.find_tank(label(tank.name))) == model.milligrams_in(tank)
  }

  for name, record in model.records {
    id = state.find_cohort(label(name.name))
    cohort = state.cohorts.at(id)
    expect (cohort.start, cohort.live, cohort.dead, cohort.culled)
      == (record.start, model.live(name), record.dead, record.culled)
    expect cohort.counted == record.counted
      and cohort.balances() == (record.counted == model.live(name))
    home = if model.is_open(name) { some(state.find_tank(label(record.tank.name))) } else { none }
    expect state.placements.owner_of(id) == home
    expect cohort.weight.units == record.milligrams and cohort.losses_date == record.losses_date
    expect state.families.owner_of(id)
      == record.parent.map(parent => state.find_cohort(label(parent.name)))
  }
}

const opening: List<Step> = [
  :add_tank(:t1, Room { liters: 3, limit: 10 }),
  :add_tank(:t2, Room { liters: 2, limit: 10 }),
  :stock(Fish { name: :a, count: 6, weight: Weight { grams: 3 }, tank: :t1 }),
  :stock(Fish { name: :b, count: 4, weight: Weight { grams: 3 }, tank: :t2 }),
]

// The ledger and the model, which take each step together. Each step has a date of its own.
type Pair {
  state: Ledger = Ledger.new(),
  model: Model = Model {},
  date: time.Date = time.Date { year: 2027, month: 1, day: 7 },
}

fn Pair.try_step(edit self, step: Step) {
  @date = @date.plus_days(1) else panic("no test is that long")
  entry = Entry { date: @date, action: step.action() }
  expect json.decode_saved<Entry>(json.encode(entry)) == entry

  var is_accepted = true
  entry.apply(edit @state) catch _ { is_accepted = false }
  expected = @model.after(step, @date)
  expect is_accepted == (expected is not none)
  @model = expected else @model
  expect_same(@state, @model)
}

test "the ledger agrees with a plain model" (steps: List<Step>) {
  var pair = Pair {}
  for step in opening + steps { pair.try_step(step) }
}

// Among random steps, a split with many children nearly always repeats a label or runs out of fish.
// Here the labels are free and the fish are there, so it's the tanks' limits that decide.
test "a split into many size classes agrees with the model" (
  brood: Brood,
  rest: Weight,
  staying: Few,
  limits: [Limit; 3],
  neighbor: Fish,
) {
  var pair = Pair {}
  for tank in TankName.all {
    pair.try_step(:add_tank(tank, Room { liters: 6, limit: limits[Int(tank)] }))
  }

  count = max(brood.sum(fish => fish.count) + staying, 1)
  _ = pair.state.stock("a", count, 0.1, pair.state.find_tank("t1"))
  pair.model.records[:a] = Record { start: count, counted: count, milligrams: 100, tank: :t1 }
  pair.try_step(:stock(Fish { ..neighbor, name: :b }))

  children = List.filled_by(brood.size, at => Fish { ..brood[at], name: CohortName.all[2 + at] })
  pair.try_step(:split(:a, children, rest))
}
