// The forms that a technician fills in, and how what's typed becomes an action.
import unicode
import ./cohort { Cohort, Losses }
import ./entries { Action, Batch, FreshCount, Loss, Weighing }
import ./tank { Tank }
import ./units { Count, FishWeight, Grams, Label, grams_text, max_number }

pub data Field { title: Text, typed: Text = "", hint: Text = "" }

pub type Purpose =
  | add_tank
  | stock(tank: Label)
  | lose(cohort: Label)
  | count(cohort: Label)
  | weigh(cohort: Label)

pub data Form { purpose: Purpose, title: Text, fields: List<Field> }

// `field` is the position of the field that has to be corrected.
pub data BadField { field: Size, message: Text }

pub fn add_tank() -> Form {
  Form {
    purpose: :add_tank,
    title: "Add a tank",
    fields: [
      Field { title: "Label" },
      Field { title: "Volume", hint: "liters" },
      Field { title: "Limit", hint: "grams per liter" },
    ],
  }
}

pub fn stock(tank: Tank) -> Form {
  Form {
    purpose: :stock(tank.label),
    title: "Stock a new cohort in {tank.label}",
    fields: [
      Field { title: "Label" },
      Field { title: "Fish" },
      Field { title: "Mean weight", hint: "grams" },
    ],
  }
}

pub fn lose(cohort: Cohort) -> Form {
  var fields: List<Field> = [
    Field { title: "Deaths", hint: "0" },
    Field { title: "Culls", hint: "0" },
  ]
  if cohort.missing() > 0 {
    hint = "0 of the {cohort.missing().with_commas()} missing"
    fields.push(Field { title: "Write off as dead", hint })
  }

  Form { purpose: :lose(cohort.label), title: "Losses in {cohort.label}", fields }
}

pub fn count(cohort: Cohort) -> Form {
  Form {
    purpose: :count(cohort.label),
    title: "Fresh count of {cohort.label}",
    fields: [Field { title: "Fish counted" }],
  }
}

pub fn weigh(cohort: Cohort) -> Form {
  Form {
    purpose: :weigh(cohort.label),
    title: "Weigh {cohort.label}",
    fields: [Field { title: "Mean weight", hint: "grams, last {grams_text(cohort.weight)}" }],
  }
}

pub fn Form.action(self) -> Action {
  match @purpose {
    :add_tank => :add_tank(Tank { label: @label(0), liters: @number(1, 1), limit: @number(2, 1) })
    :stock(tank) =>
      :stock(Batch { label: @label(0), count: @number(1, 1), grams: @weight(2), tank })
    :lose(cohort) => :lose(Loss { cohort, losses: @losses() })
    :count(cohort) => :count(FreshCount { cohort, counted: @number(0, 0) })
    :weigh(cohort) => :weigh(Weighing { cohort, grams: @weight(0) })
  }
}

fn Form.losses(self) -> Losses {
  Losses {
    deaths: @count_or_zero(0),
    culls: @count_or_zero(1),
    written_off: if @fields.size > 2 { @count_or_zero(2) } else { 0 },
  }
}

fn Form.typed(self, field: Size) -> Str { unicode.trim(@fields[field].typed) }

fn Form.bad_field(self, field: Size, wanted: Str) -> BadField {
  BadField { field, message: "{@fields[field].title}: enter {wanted}." }
}

fn Form.label(self, field: Size) -> Label {
  Label.of(@typed(field)) else fail @bad_field(field, "some printable text")
}

fn Form.number(self, field: Size, least: Int) -> Int {
  claim if succeeds { least <= result <= max_number }

  if @typed(field).parse_digits(10) is some(number) and least <= number <= max_number {
    return Int(number)
  }

  fail @bad_field(field, "a whole number from {least} to {max_number.with_commas()}")
}

fn Form.count_or_zero(self, field: Size) -> Count {
  if @typed(field).is_empty() { 0 } else { @number(field, 0) }
}

fn Form.weight(self, field: Size) -> FishWeight {
  if Grams.read(@typed(field)) is some(grams) and FishWeight.of(grams) is some(weight) {
    return weight
  }

  fail @bad_field(field, "grams from 0.001 to 999999.999")
}
