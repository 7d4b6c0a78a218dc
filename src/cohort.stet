// A cohort of fish, and its counts.
import time
import ./refusal { Refusal }
import ./units { Count, FishWeight, Label, Milligrams, SomeCount }

pub data Losses { deaths: Count = 0, culls: Count = 0 }

pub type Cohort {
  pub readonly label: Label,
  pub readonly start: Count,
  pub readonly live: Count,
  pub readonly dead: Count = 0,
  pub readonly culled: Count = 0,
  // The mean for one fish.
  pub readonly weight: FishWeight,
  // When losses were last recorded, even if there were none.
  pub readonly losses_date: time.Date? = none,
}
  // No fish goes unaccounted for.
  claim @start == @live + @dead + @culled

pub fn Cohort.new(label: Label, count: SomeCount, weight: FishWeight) -> Cohort {
  Cohort { label, start: count, live: count, weight }
}

pub fn Cohort.biomass(self) -> Milligrams { i128(@live) * @weight.units }

// A cohort that isn't live is closed. It leaves its tank, and only its record stays.
pub fn Cohort.is_live(self) -> Bool { @live > 0 }

pub fn Cohort.lose(edit self, losses: Losses, date: time.Date) {
  gone = losses.deaths + losses.culls
  if gone > @live { fail Refusal.too_few_fish(@label, @live) }
  @live -= gone
  @dead += losses.deaths
  @culled += losses.culls
  @losses_date = date
}
