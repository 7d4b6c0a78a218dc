// Compares the ledger with a plain model, which is written from the spec and NOTES.md. With few
// labels, small tanks and small counts, random steps often collide and often reach a limit.
import ./units

type TankName = t1 | t2 | t3
type CohortName = a | b | c | d | e
type Few = Int where 0 <= it <= 4
type Several = Int where 1 <= it <= 6

data Fish { name: CohortName, count: Several, grams: Several, tank: TankName }

type Step =
  | add_tank(TankName, liters: Several)
  | retire(TankName)
  | stock(Fish)
  | move(CohortName, TankName)
  | split(CohortName, first: Fish, second: Fish?, rest_grams: Several)
  | lose(CohortName, deaths: Few, culls: Few, written_off: Few)
  | count(CohortName, Few)
  | weigh(CohortName, Several)

const limit = 10

data Record {
  start: Int,
  counted: Int,
  grams: Int,
  tank: TankName,
  parent: CohortName? = none,
  dead: Int = 0,
  culled: Int = 0,
}

type Model { liters: Map<TankName, Int> = Map(), records: Map<CohortName, Record> = Map() }

fn Model.live(self, name: CohortName) -> Int {
  record = @records[name]
  passed = @records.values().filter(child => child.parent == name).sum(child => child.start)
  record.start - record.dead - record.culled - passed
}

fn Model.is_open(self, name: CohortName) -> Bool {
  @records.has(name) and (@live(name) != 0 or @records[name].counted != 0)
}

fn Model.grams_in(self, tank: TankName) -> Int {
  held = @records.keys().filter(name => @records[name].tank == tank)
  held.sum(name => max(@live(name), @records[name].counted) * @records[name].grams)
}

fn Model.add(edit self, fish: Fish, parent: CohortName?) -> Bool {
  if @records.has(fish.name) or not @liters.has(fish.tank) { return false }
  @records[fish.name] = Record {
    start: fish.count,
    counted: fish.count,
    grams: fish.grams,
    tank: fish.tank,
    parent,
  }

  if parent is some(name) { @records[name].counted -= fish.count }
  true
}

// Takes the step blindly, and returns none if the outcome makes no sense.
fn Model.after(self, step: Step) -> Model? {
  var next = copy self
  if step is :move(name, _)
        | :split(name, _, _, _)
        | :lose(name, _, _, _)
        | :count(name, _)
        | :weigh(name, _)
      and not @is_open(name) {
    return none
  }

  match step {
    :add_tank(tank, liters) => {
      if @liters.has(tank) { return none }
      next.liters[tank] = liters
    }
    :retire(tank) => _ = try next.liters.swap_remove(tank)
    :stock(fish) => if not next.add(fish, none) { return none }
    :move(name, tank) => {
      if @records[name].tank == tank { return none }
      next.records[name].tank = tank
    }
    :split(name, first, second, rest_grams) => {
      if not next.add(first, name) { return none }
      if second is some(fish) and not next.add(fish, name) { return none }
      next.records[name].grams = rest_grams
    }
    :lose(name, deaths, culls, written_off) => {
      if written_off > 0 and @live(name) - written_off < @records[name].counted { return none }
      next.records[name].dead += deaths + written_off
      next.records[name].culled += culls
      next.records[name].counted -= deaths + culls
    }
    :count(name, counted) => next.records[name].counted = counted
    :weigh(name, grams) => next.records[name].grams = grams
  }

  for name, record in next.records {
    if next.live(name) < 0 or record.counted < 0 { return none }
    if next.is_open(name) and not next.liters.has(record.tank) { return none }
  }

  is_a_measurement = step is :count(_, _) | :weigh(_, _)
  is_overfilled =
    next.liters.any((tank, liters) => next.grams_in(tank) > max(limit * liters, @grams_in(tank)))
  if is_overfilled and not is_a_measurement { none } else { next }
}

fn label(name: Str) -> Label { Label.of(name) else panic("a name is a label") }

fn grams(whole: Several) -> FishWeight { units.Grams(whole) }

fn Fish.batch(self) -> Batch {
  Batch { label: label(@name.name), count: @count, grams: grams(@grams), tank: label(@tank.name) }
}

fn Step.action(self) -> Action {
  match self {
    :add_tank(tank, liters) => :add_tank(Tank { label: label(tank.name), liters, limit })
    :retire(tank) => :retire(label(tank.name))
    :stock(fish) => :stock(fish.batch())
    :move(name, tank) => :move(Move { cohort: label(name.name), to: label(tank.name) })
    :split(name, first, second, rest_grams) => {
      var children: List<Batch> = [first.batch()]
      if second is some(fish) { children.push(fish.batch()) }
      :split(Split { cohort: label(name.name), children, rest_grams: grams(rest_grams) })
    }
    :lose(name, deaths, culls, written_off) =>
      :lose(Loss { cohort: label(name.name), losses: Losses { deaths, culls, written_off } })
    :count(name, counted) => :count(FreshCount { cohort: label(name.name), counted })
    :weigh(name, whole) => :weigh(Weighing { cohort: label(name.name), grams: grams(whole) })
  }
}

fn expect_same(state: Ledger, model: Model) {
  expect state.tanks.by_id.size() == model.liters.size
    and state.cohorts.by_id.size() == model.records.size
  for tank, _ in model.liters {
    expect state.biomass(state.find_tank(label(tank.name))) == model.grams_in(tank) * 1000
  }

  for name, record in model.records {
    id = state.find_cohort(label(name.name))
    cohort = state.cohorts.at(id)
    expect (cohort.start, cohort.live, cohort.dead, cohort.culled)
      == (record.start, model.live(name), record.dead, record.culled)
    expect cohort.counted == record.counted
      and cohort.balances() == (record.counted == model.live(name))
    home = if model.is_open(name) { some(state.find_tank(label(record.tank.name))) } else { none }
    expect state.placements.owner_of(id) == home
  }
}

const opening: List<Step> = [
  :add_tank(:t1, 3),
  :add_tank(:t2, 2),
  :stock(Fish { name: :a, count: 6, grams: 3, tank: :t1 }),
  :stock(Fish { name: :b, count: 4, grams: 3, tank: :t2 }),
]

test "the ledger agrees with a plain model" (steps: List<Step>) {
  var state = Ledger.new(), model = Model {}
  for step in opening + steps {
    entry = Entry { date: time.Date { year: 2027, month: 1, day: 7 }, action: step.action() }
    expect json.decode_saved<Entry>(json.encode(entry)) == entry

    var is_accepted = true
    entry.apply(edit state) catch _ { is_accepted = false }
    expected = model.after(step)
    expect is_accepted == (expected is not none)
    model = expected else model
    expect_same(state, model)
  }
}
