// A tank, and its limit on stocking density.
import ./units { GramsPerLiter, Label, Liters, Milligrams }

pub data Tank { label: Label, liters: Liters, limit: GramsPerLiter }

// The most biomass that the limit allows.
pub fn Tank.capacity(self) -> Milligrams { i128(@limit) * @liters * 1000 }

// Returns whole grams per liter. It rounds up, so that no excess is too small to count.
pub fn Tank.density(self, biomass: Milligrams) -> i128 {
  claim if biomass >= 0 {
    (result - 1) * @liters * 1000 < biomass <= result * @liters * 1000
  }

  per_step = i128(@liters) * 1000
  biomass / per_step + i128(biomass % per_step > 0)
}

pub fn Tank.is_over_limit(self, biomass: Milligrams) -> Bool {
  claim result == (biomass > @limit * @liters * 1000)

  @density(biomass) > @limit
}

test "a milligram past the limit is over it" {
  tank = Tank { label: "T1", liters: 3, limit: 40 }
  expect tank.density(0) == 0 and tank.density(1) == 1
  expect tank.density(120_000) == 40 and not tank.is_over_limit(120_000)
  expect tank.density(120_001) == 41 and tank.is_over_limit(120_001)
}
