// Why the ledger refused a change.
import ./tank { Tank }
import ./units { Count, Grams, Label, grams_text, max_number }

pub type Refusal =
  | label_taken(Label)
  | no_such_tank(Label)
  | no_such_cohort(Label)
  | already_there(Label)
  | closed(Label)
  | too_few_fish(cohort: Label, held: Count)
  | too_few_missing(cohort: Label, missing: Count)
  | too_few_extra(cohort: Label, extra: Count)
  | start_too_large(Label)
  | no_children
  | no_fish_shipped
  | has_missing(cohort: Label, missing: Count)
  | has_extra(cohort: Label, extra: Count)
  | not_every_fish(cohort: Label, held: Count)
  | mean_out_of_range(fish: Count, mean: Grams)
  | not_empty(Label)
  | over_limit(tank: Tank, density: i128)

pub fn Refusal.message(self) -> Text {
  match self {
    :label_taken(label) => "The label {label} is already in use."
    :no_such_tank(label) => "There's no tank {label}."
    :no_such_cohort(label) => "There's no cohort {label}."
    :already_there(label) => "That cohort is already in {label}."
    :closed(label) => "{label} has no fish left."
    :too_few_fish(cohort, held) => "{cohort} has only {held.with_commas()} fish."
    :too_few_missing(cohort, missing) => "{cohort} has only {missing.with_commas()} missing."
    :too_few_extra(cohort, 0) => "{cohort} has no extra fish. Enter a fresh count first."
    :too_few_extra(cohort, extra) => "{cohort} has only {extra.with_commas()} extra."
    :start_too_large(label) => "{label}'s starting count can't pass {max_number.with_commas()}."
    :no_children => "A split needs at least one new cohort."
    :no_fish_shipped => "That's no fish, as it weighs less than half of one."
    :has_missing(cohort, missing) =>
      "{cohort} has {missing.with_commas()} missing. Count again, or write them off first."
    :has_extra(cohort, extra) =>
      "{cohort} has {extra.with_commas()} extra. Count again, or record them as found first."
    :not_every_fish(cohort, held) => "All of {cohort} is {held.with_commas()} fish."
    :mean_out_of_range(fish, mean) =>
      "That's {grams_text(mean)} g each for {fish.with_commas()} fish. "
        + "A mean weight is from 0.001 to 999999.999 g."
    :not_empty(label) => "{label} can't be retired while it holds a cohort."
    :over_limit(tank, density) =>
      "{tank.label} would be at {density} g/L, above its limit of {tank.limit}."
  }
}
