// A plain model of the ledger, which is written from the spec and NOTES.md. With few labels, small
// tanks and small counts, random steps often collide and often reach a limit.
import time

pub type TankName = t1 | t2 | t3
pub type CohortName = a | b | c | d | e | f | g | h
pub type Few = Int where 0 <= it <= 4
pub type Several = Int where 1 <= it <= 6
pub type Limit = Int where 1 <= it <= 30

// Whole grams often fill a tank exactly, and then a milligram either way decides.
pub table Offset | milligrams: Int {
  exact          | 0
  under          | -1
  over           | 1
  half           | -500
}

pub data Weight { grams: Several, offset: Offset = :exact }
pub data Fish { name: CohortName, count: Several, weight: Weight, tank: TankName }
pub type Brood = List<Fish> where it.size <= 6

pub data Room { liters: Several, limit: Limit }

// In order of label. Each can be spelled in either case.
pub table Place | lower: Str | upper: Str {
  lake          | "lake"     | "LAKE"
  near          | "pond 2"   | "POND 2"
  far           | "pond 10"  | "POND 10"
}

pub type Payload = Int where 1 <= it <= 16
pub type Load = fish(Several) | grams(Payload)
pub data Truck { place: Place, is_upper: Bool = false, load: Load, weight: Weight }

// The last truck takes all that's left. Its loads are too small for a mean weight to be refused.
pub type Scale = each_fish(Weight) | grams(Payload)
pub data LastTruck { place: Place, is_upper: Bool = false, scale: Scale }

// What a truck of either kind took away.
pub data Trip { from: CohortName, place: Place, is_upper: Bool, fish: Int, milligrams: Int }

pub type Step =
  | add_tank(TankName, Room)
  | retire(TankName)
  | stock(Fish)
  | move(CohortName, TankName)
  | split(CohortName, Brood, rest: Weight)
  | lose(CohortName, deaths: Few, culls: Few, written_off: Few)
  | count(CohortName, Few)
  | weigh(CohortName, Weight)
  | add_found(CohortName, Several)
  | ship(CohortName, Truck)
  | ship_all(CohortName, LastTruck)

pub data Record {
  start: Int,
  counted: Int,
  milligrams: Int,
  tank: TankName,
  parent: CohortName? = none,
  dead: Int = 0,
  culled: Int = 0,
  found: Int = 0,
  shipped: Int = 0,
  // The date of each of its entries of losses, in the order that they were made.
  losses_dates: List<time.Date> = [],
}

pub data Model {
  tanks: Map<TankName, Room> = Map(),
  records: Map<CohortName, Record> = Map(),
  // Every shipment, in the order that they were made.
  trips: List<Trip> = [],
}

pub fn Weight.milligrams(self) -> Int { @grams * 1000 + @offset.milligrams }

pub fn Place.spelled(self, is_upper: Bool) -> Text {
  if is_upper { @upper } else { @lower }
}

// By weight, a fish is counted for as long as at least half of it would be on board.
pub fn Truck.fish(self) -> Int {
  match @load {
    :fish(count) => count
    :grams(grams) => {
      var fish = 0
      while (2 * fish + 1) * @weight.milligrams() <= 2 * grams * 1000 { fish += 1 }
      fish
    }
  }
}

fn Truck.milligrams(self) -> Int {
  match @load {
    :fish(count) => count * @weight.milligrams()
    :grams(grams) => grams * 1000
  }
}

pub fn Model.live(self, name: CohortName) -> Int {
  record = @records[name]
  children = @records.values().filter(child => child.parent == name)
  passed = children.sum(child => child.start - child.found)
  record.start - record.dead - record.culled - passed - record.shipped
}

pub fn Model.is_open(self, name: CohortName) -> Bool {
  @records.has(name) and (@live(name) != 0 or @records[name].counted != 0)
}

pub fn Model.milligrams_in(self, tank: TankName) -> Int {
  held = @records.keys().filter(name => @records[name].tank == tank)
  held.sum(name => max(@live(name), @records[name].counted) * @records[name].milligrams)
}

pub fn Model.lot_of(self, name: CohortName) -> CohortName {
  if @records[name].parent is some(parent) { @lot_of(parent) } else { name }
}

pub data Account {
  stocked: Int = 0,
  found: Int = 0,
  live: Int = 0,
  dead: Int = 0,
  culled: Int = 0,
  shipped: Int = 0,
  missing: Int = 0,
  extra: Int = 0,
}

// In order of label.
pub fn Model.lots(self) -> List<CohortName> {
  CohortName.all.filter(name => @records.has(name) and @lot_of(name) == name)
}

pub fn Model.account(self, lot: CohortName) -> Account {
  var account = Account {}
  for name, record in @records {
    if @lot_of(name) != lot { continue }
    live = @live(name)
    if name == lot { account.stocked = record.start - record.found }
    account.found += record.found
    account.live += live
    account.dead += record.dead
    account.culled += record.culled
    account.shipped += record.shipped
    if record.counted < live { account.missing += live - record.counted }
    if record.counted > live { account.extra += record.counted - live }
  }

  account
}

// Returns each one's label, fish and milligrams.
pub fn Model.destinations(self, lot: CohortName) -> List<(Text, Int, Int)> {
  from_lot = @trips.filter(trip => @lot_of(trip.from) == lot)
  Place.all.filter_map(place => {
    trips = from_lot.filter(trip => trip.place == place)
    first = try trips.first()
    (
      place.spelled(first.is_upper),
      trips.sum(trip => trip.fish),
      trips.sum(trip => trip.milligrams),
    )
  })
}

// The most tenths of a percent that don't overstate it.
pub fn Account.survival(self) -> Int {
  var tenths = 1000
  while tenths * (@stocked + @found) > 1000 * (@live + @shipped) { tenths -= 1 }
  tenths
}

fn Model.add(edit self, fish: Fish, parent: CohortName?) -> Bool {
  if @records.has(fish.name) or not @tanks.has(fish.tank) { return false }
  @records[fish.name] = Record {
    start: fish.count,
    counted: fish.count,
    milligrams: fish.weight.milligrams(),
    tank: fish.tank,
    parent,
  }

  if parent is some(name) { @records[name].counted -= fish.count }
  true
}

fn Model.send(edit self, trip: Trip) {
  @records[trip.from].shipped += trip.fish
  @records[trip.from].counted -= trip.fish
  @trips.push(trip)
}

// Takes the step blindly, and returns none if the outcome makes no sense.
pub fn Model.after(self, step: Step, date: time.Date) -> Model? {
  var next = copy self
  if step is :move(name, _)
        | :split(name, _, _)
        | :lose(name, _, _, _)
        | :count(name, _)
        | :weigh(name, _)
        | :add_found(name, _)
        | :ship(name, _)
        | :ship_all(name, _)
      and not @is_open(name) {
    return none
  }

  match step {
    :add_tank(tank, room) => {
      if @tanks.has(tank) { return none }
      next.tanks[tank] = room
    }
    :retire(tank) => _ = try next.tanks.swap_remove(tank)
    :stock(fish) => if not next.add(fish, none) { return none }
    :move(name, tank) => {
      if @records[name].tank == tank { return none }
      next.records[name].tank = tank
    }
    :split(name, brood, rest) => {
      if brood.is_empty() { return none }
      for fish in brood {
        if not next.add(fish, name) { return none }
      }

      next.records[name].milligrams = rest.milligrams()
    }
    :lose(name, deaths, culls, written_off) => {
      if written_off > 0 and @live(name) - written_off < @records[name].counted { return none }
      next.records[name].dead += deaths + written_off
      next.records[name].culled += culls
      next.records[name].counted -= deaths + culls
      next.records[name].losses_dates.push(date)
    }
    :count(name, counted) => next.records[name].counted = counted
    :weigh(name, weight) => next.records[name].milligrams = weight.milligrams()
    :add_found(name, count) => {
      next.records[name].start += count
      next.records[name].found += count
      if next.live(name) > @records[name].counted { return none }
    }
    :ship(name, truck) => {
      if truck.fish() == 0 { return none }
      (fish, milligrams) = (truck.fish(), truck.milligrams())
      next.send(Trip { from: name, place: truck.place, is_upper: truck.is_upper, fish, milligrams })
    }
    :ship_all(name, truck) => {
      fish = @live(name)
      milligrams = match truck.scale {
        :each_fish(weight) => fish * weight.milligrams()
        :grams(grams) => grams * 1000
      }

      next.send(Trip { from: name, place: truck.place, is_upper: truck.is_upper, fish, milligrams })
      if next.is_open(name) { return none }
    }
  }

  for name, record in next.records {
    if next.live(name) < 0 or record.counted < 0 { return none }
    if next.is_open(name) and not next.tanks.has(record.tank) { return none }
  }

  is_a_measurement = step is :count(_, _) | :weigh(_, _)
  is_overfilled = next.tanks.any(
    (tank, room) => next.milligrams_in(tank)
      > max(room.limit * room.liters * 1000, @milligrams_in(tank))
  )
  if is_overfilled and not is_a_measurement { none } else { next }
}

pub const opening: List<Step> = [
  :add_tank(:t1, Room { liters: 3, limit: 10 }),
  :add_tank(:t2, Room { liters: 2, limit: 10 }),
  :stock(Fish { name: :a, count: 6, weight: Weight { grams: 3 }, tank: :t1 }),
  :stock(Fish { name: :b, count: 4, weight: Weight { grams: 3 }, tank: :t2 }),
]

// This leaves two lots. A's has D, its child, and C, its grandchild, and their counts disagree.
pub fn generations(trucks: [Truck; 5]) -> List<Step> {
  weight = Weight { grams: 2 }
  opening + [
    :count(:a, 4),
    :split(:a, [Fish { name: :d, count: 3, weight, tank: :t1 }], weight),
    :split(:d, [Fish { name: :c, count: 2, weight, tank: :t2 }], weight),
    :count(:c, 4),
    :add_found(:c, 1),
    :ship(:c, trucks[0]),
    :ship(:b, trucks[1]),
    :ship(:a, trucks[2]),
    :ship(:d, trucks[3]),
    :ship(:c, trucks[4]),
    :lose(:a, 0, 0, 1),
    :lose(:d, 0, 1, 0),
  ]
}
