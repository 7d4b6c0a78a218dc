// Live fish that leave the hatchery.
import ./units { FishWeight, Grams, Label, Milligrams, ShipmentWeight, SomeCount }

// What left, which no later entry changes.
pub data Shipment { to: Label, fish: SomeCount, mass: Milligrams }

// How much is shipped, as it was typed. Trucks are loaded by weight.
pub type Amount = fish(SomeCount) | kilograms(ShipmentWeight)

// Kilograms become the nearest number of fish at this mean weight, with a half going up. That may
// be none, or more than any cohort has.
pub fn Amount.count(self, weight: FishWeight) -> Int {
  match self {
    :fish(count) => count
    :kilograms(kilograms) => (kilograms.units * 2000 + weight.units) / (2 * weight.units)
  }
}

pub fn Amount.mass(self, weight: FishWeight) -> Milligrams {
  match self {
    :fish(count) => i128(count) * weight.units
    :kilograms(kilograms) => i128(kilograms.units) * 1000
  }
}

expect Amount.kilograms(1.003).count(8) == 125 and Amount.kilograms(1.004).count(8) == 126
expect Amount.kilograms(0.003).count(8) == 0 and Amount.kilograms(0.004).count(8) == 1
expect Amount.kilograms(999_999.999).count(0.001) == 999_999_999_000
expect Amount.kilograms(1.004).mass(8) == 1_004_000 and Amount.fish(126).mass(8) == 1_008_000

test "kilograms are never more than half a fish from the fish that they become" (
  kilograms: ShipmentWeight,
  weight: FishWeight,
) {
  amount = Amount.kilograms(kilograms)
  excess = i128(amount.count(weight)) * weight.units - amount.mass(weight)
  expect -weight.units < 2 * excess <= weight.units
}

// What's known of the weight of a load whose fish are already counted.
pub type LoadWeight = grams_each(FishWeight) | kilograms(ShipmentWeight)

// Kilograms are divided among the fish to the nearest milligram, with a half going up. That may be
// less or more than a fish can weigh.
pub fn LoadWeight.mean(self, fish: SomeCount) -> Grams {
  claim -fish < 2 * (result.units * fish - @mass(fish)) <= fish

  match self {
    :grams_each(weight) => weight
    :kilograms(kilograms) => Grams.units((kilograms.units * 2000 + fish) / (2 * fish))
  }
}

// Kilograms stay as they were weighed, and don't go through the rounded mean.
pub fn LoadWeight.mass(self, fish: SomeCount) -> Milligrams {
  match self {
    :grams_each(weight) => i128(fish) * weight.units
    :kilograms(kilograms) => i128(kilograms.units) * 1000
  }
}

expect LoadWeight.kilograms(101.2).mean(7537) == 13.427
expect LoadWeight.kilograms(39.8).mean(400_000) == 0.1
expect LoadWeight.kilograms(39.799).mean(400_000) == 0.099
expect LoadWeight.kilograms(0.001).mean(2000) == 0.001
expect LoadWeight.kilograms(0.001).mean(2001) == 0
expect LoadWeight.kilograms(999_999.999).mean(1) == 999_999_999
expect LoadWeight.kilograms(39.8).mass(400_000) == 39_800_000
expect LoadWeight.grams_each(2.5).mean(565) == 2.5
expect LoadWeight.grams_each(2.5).mass(565) == 1_412_500
