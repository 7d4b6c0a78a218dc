// Live fish that leave the hatchery.
import ./units { FishWeight, Grams, Label, Milligrams, ShipmentWeight, SomeCount }

// What left, which no later entry changes.
pub data Shipment { to: Label, fish: SomeCount, mass: Milligrams }

// What goes on a truck, however it was entered. `kilograms` is there if the truck was weighed. Then
// the fish or their mean was worked out from it, and may be out of range, which the ledger refuses.
pub data Truckload { fish: Int, mean: Grams, kilograms: ShipmentWeight? = none }

// Kilograms stay as they were weighed, and don't go through a rounded figure.
pub fn Truckload.mass(self) -> Milligrams {
  if @kilograms is some(weighed) { milligrams(weighed) } else { i128(@fish) * @mean.units }
}

// The file has two kinds of line for a shipment, and each becomes a Truckload. One gives the mean
// weight and this amount.
pub type Amount = fish(SomeCount) | kilograms(ShipmentWeight)

// The other, for all of a cohort, gives the fish and this weight.
pub type LoadWeight = grams_each(FishWeight) | kilograms(ShipmentWeight)

// Kilograms become the nearest number of fish.
pub fn Amount.truckload(self, mean: FishWeight) -> Truckload {
  match self {
    :fish(fish) => Truckload { fish, mean }
    :kilograms(kilograms) => Truckload {
      fish: divide_half_up(milligrams(kilograms), mean.units),
      mean,
      kilograms,
    }
  }
}

// Kilograms are divided among the fish, to the nearest milligram.
pub fn LoadWeight.truckload(self, fish: SomeCount) -> Truckload {
  claim -fish < 2 * (result.mean.units * fish - result.mass()) <= fish

  match self {
    :grams_each(mean) => Truckload { fish, mean }
    :kilograms(kilograms) => Truckload {
      fish,
      mean: Grams.units(divide_half_up(milligrams(kilograms), fish)),
      kilograms,
    }
  }
}

fn milligrams(kilograms: ShipmentWeight) -> Int { kilograms.units * 1000 }

// Rounds to the nearest whole number, with a half going up.
fn divide_half_up(total: Int, divisor: Int) -> Int {
  require total >= 0 and divisor > 0

  (2 * total + divisor) / (2 * divisor)
}
