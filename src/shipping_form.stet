// The fields of the form for a shipment, and which of them go together.
import ./cohort { Cohort }
import ./entries { Action, LastLoad, Shipping }
import ./field { Field }
import ./shipment { Amount, LoadWeight }
import ./units { FishWeight, grams_text }

pub fn fields(cohort: Cohort) -> List<Field> {
  [
    Field { title: "Destination" },
    Field { title: "Fish", hint: "up to {cohort.on_hand().with_commas()}, or all" },
    Field { title: "Kilograms", hint: "in place of fish, or with all" },
    Field { title: "Mean weight", hint: "grams, {grams_text(cohort.weight)} if blank" },
  ]
}

pub fn action(cohort: Cohort, filled_in: [Field]) -> Action {
  [destination, fish, kilograms, mean] = filled_in else panic("these are the fields above")
  to = destination.new_label()
  if not fish.trimmed().equals_no_case_ascii("all") {
    amount = read_amount(fish, kilograms)
    return :ship(Shipping {
      cohort: cohort.label,
      to,
      amount,
      grams: mean.weight_or(cohort.weight),
    })
  }

  // What depends on the cohort's counts is left for the ledger to refuse, since the board then
  // checks that they aren't out of date. The larger count is never zero for a cohort on the board.
  :ship_all(LastLoad {
    cohort: cohort.label,
    to,
    fish: max(cohort.live, cohort.counted),
    weight: read_load_weight(kilograms, mean, cohort.weight),
  })
}

fn read_amount(fish: Field, kilograms: Field) -> Amount {
  match (fish.is_blank(), kilograms.is_blank()) {
    (false, true) => :fish(fish.number(least: 1))
    (true, false) => :kilograms(kilograms.kilograms())
    (true, true) => fail fish.slip("Enter either fish or kilograms.")
    (false, false) => fail fish.slip("Enter fish or kilograms, but not both.")
  }
}

fn read_load_weight(kilograms: Field, mean: Field, usual: FishWeight) -> LoadWeight {
  if kilograms.is_blank() { return :grams_each(mean.weight_or(usual)) }
  if mean.is_blank() { return :kilograms(kilograms.kilograms()) }
  fail mean.slip("With all, enter kilograms or a mean weight, but not both.")
}
