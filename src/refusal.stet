// Why the ledger refused a change.
import ./tank { Tank }
import ./units { Count, Label }

pub type Refusal =
  | label_taken(Label)
  | no_such_tank(Label)
  | no_such_cohort(Label)
  | already_there(Label)
  | closed(Label)
  | too_few_fish(cohort: Label, held: Count)
  | too_few_missing(cohort: Label, missing: Count)
  | no_children
  | not_empty(Label)
  | over_limit(tank: Tank, density: i128)

pub fn Refusal.message(self) -> Text {
  match self {
    :label_taken(label) => "The label {label} is already in use."
    :no_such_tank(label) => "There's no tank {label}."
    :no_such_cohort(label) => "There's no cohort {label}."
    :already_there(label) => "That cohort is already in {label}."
    :closed(label) => "{label} has no fish left."
    :too_few_fish(cohort, held) => "{cohort} has only {held.with_commas()} fish."
    :too_few_missing(cohort, missing) => "{cohort} has only {missing.with_commas()} missing."
    :no_children => "A split needs at least one new cohort."
    :not_empty(label) => "{label} can't be retired while it holds a cohort."
    :over_limit(tank, density) =>
      "{tank.label} would be at {density} g/L, above its limit of {tank.limit}."
  }
}
