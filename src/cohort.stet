// A cohort of fish, and its counts.
import ./units { Count, FishWeight, Label, Milligrams, SomeCount }

pub type Cohort {
  pub readonly label: Label,
  pub readonly start: Count,
  pub readonly live: Count,
  // The mean for one fish.
  pub readonly weight: FishWeight,
}

pub fn Cohort.new(label: Label, count: SomeCount, weight: FishWeight) -> Cohort {
  Cohort { label, start: count, live: count, weight }
}

pub fn Cohort.biomass(self) -> Milligrams { i128(@live) * @weight.units }
