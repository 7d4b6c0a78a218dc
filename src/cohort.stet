// A cohort of fish, and its counts.
part cohort_terms

import time
import ./refusal { Refusal }
import ./units { Count, FishWeight, Label, Milligrams, SomeCount, max_number }

// Deaths and culls are fish that were taken out of the tank. Fish that are written off are ones
// that a count has already shown to be missing, and they go down as dead too.
pub data Losses { deaths: Count = 0, culls: Count = 0, written_off: Count = 0 }

pub type Cohort {
  pub readonly label: Label,
  pub readonly start: Count,
  // The part of `start` that a count showed to be extra, and that was then put on the books.
  pub readonly found: Count = 0,
  // The fish that are there by the books.
  pub readonly live: Count,
  pub readonly dead: Count = 0,
  pub readonly culled: Count = 0,
  // The fish that have gone to its children.
  pub readonly passed: Count = 0,
  // The fish that have left the hatchery alive.
  pub readonly shipped: Count = 0,
  // The latest count, less the fish that have been taken out since. It should equal `live`.
  pub readonly counted: Count,
  // The mean for one fish.
  pub readonly weight: FishWeight,
  // The date of its last entry of losses, even one of none. An earlier entry's may be later.
  pub readonly losses_date: time.Date? = none,
}
  // No fish goes unaccounted for.
  claim @start == @live + @dead + @culled + @passed + @shipped
  claim @found < @start

pub fn Cohort.new(label: Label, count: SomeCount, weight: FishWeight) -> Cohort {
  Cohort { label, start: count, live: count, counted: count, weight }
}

pub fn Cohort.balances(self) -> Bool { @counted == @live }

pub fn Cohort.missing(self) -> Count { max(@live - @counted, 0) }

pub fn Cohort.extra(self) -> Count { max(@counted - @live, 0) }

// The fish that both the books and the count agree are there. No more than these can be taken out.
pub fn Cohort.on_hand(self) -> Count { min(@live, @counted) }

// While the counts disagree, a tank has to have room for the larger one.
pub fn Cohort.biomass(self) -> Milligrams { i128(max(@live, @counted)) * @weight.units }

// A cohort is open while either count has fish. Once it's closed, it leaves its tank, and only its
// record stays.
pub fn Cohort.is_open(self) -> Bool { @live > 0 or @counted > 0 }

pub fn Cohort.lose(edit self, losses: Losses, date: time.Date) {
  taken_out = losses.deaths + losses.culls
  if taken_out > @on_hand() { fail Refusal.too_few_fish(@label, @on_hand()) }
  if losses.written_off > @missing() { fail Refusal.too_few_missing(@label, @missing()) }
  @live -= taken_out + losses.written_off
  @counted -= taken_out
  @dead += losses.deaths + losses.written_off
  @culled += losses.culls
  @losses_date = date
}

pub fn Cohort.add_found(edit self, count: SomeCount) {
  if count > @extra() { fail Refusal.too_few_extra(@label, @extra()) }
  if @start + count > max_number { fail Refusal.start_too_large(@label) }
  @start += count
  @found += count
  @live += count
}

pub fn Cohort.pass_on(edit self, count: Count) {
  require count <= @on_hand()

  @live -= count
  @counted -= count
  @passed += count
}

pub fn Cohort.ship(edit self, count: Int) {
  if count < 1 { fail Refusal.no_fish_shipped }
  if count > @on_hand() { fail Refusal.too_few_fish(@label, @on_hand()) }
  @live -= count
  @counted -= count
  @shipped += count
}

// A cohort whose counts disagree can't be emptied, as closing it would hide the difference.
pub fn Cohort.check_is_all(self, count: Count) {
  if @missing() > 0 { fail Refusal.has_missing(@label, @missing()) }
  if @extra() > 0 { fail Refusal.has_extra(@label, @extra()) }
  if count != @live { fail Refusal.not_every_fish(@label, @live) }
}

pub fn Cohort.count(edit self, counted: Count) { @counted = counted }

pub fn Cohort.weigh(edit self, weight: FishWeight) { @weight = weight }
