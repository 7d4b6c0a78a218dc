fn fish_for(kilograms: ShipmentWeight, mean: FishWeight) -> Int {
  Amount.kilograms(kilograms).truckload(mean).fish
}

expect fish_for(1.003, 8) == 125 and fish_for(1.004, 8) == 126
expect fish_for(0.003, 8) == 0 and fish_for(0.004, 8) == 1
expect fish_for(999_999.999, 0.001) == 999_999_999_000

expect Amount.kilograms(1.004).truckload(8).mass() == 1_004_000
  and Amount.fish(126).truckload(8).mass() == 1_008_000

test "kilograms are never more than half a fish from the fish that they become" (
  kilograms: ShipmentWeight,
  weight: FishWeight,
) {
  load = Amount.kilograms(kilograms).truckload(weight)
  excess = i128(load.fish) * weight.units - load.mass()
  expect -weight.units < 2 * excess <= weight.units
}

fn mean_for(kilograms: ShipmentWeight, fish: SomeCount) -> Grams {
  LoadWeight.kilograms(kilograms).truckload(fish).mean
}

expect mean_for(101.2, 7537) == 13.427
expect mean_for(39.8, 400_000) == 0.1
expect mean_for(39.799, 400_000) == 0.099
expect mean_for(0.001, 2000) == 0.001
expect mean_for(0.001, 2001) == 0
expect mean_for(999_999.999, 1) == 999_999_999
expect LoadWeight.kilograms(39.8).truckload(400_000).mass() == 39_800_000
expect LoadWeight.grams_each(2.5).truckload(565).mean == 2.5
expect LoadWeight.grams_each(2.5).truckload(565).mass() == 1_412_500
