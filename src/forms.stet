// The forms that are a plain list of fields, and how what's typed becomes an action. A split's form
// is a table, and is in split_form.stet.
import ./cohort { Cohort, Losses }
import ./entries { Action, Batch, FoundFish, FreshCount, Loss, Weighing }
import ./field { Field }
import ./shipping_form
import ./tank { Tank }
import ./units { Label, grams_text }

pub type Purpose =
  | add_tank
  | stock(tank: Label)
  | lose(cohort: Label)
  | count(cohort: Label)
  | weigh(cohort: Label)
  | add_found(cohort: Label)
  | ship(Cohort)

pub data Form { purpose: Purpose, title: Text, fields: List<Field> }

pub fn add_tank() -> Form {
  Form {
    purpose: :add_tank,
    title: "Add a tank",
    fields: [
      Field { title: "Label" },
      Field { title: "Volume", hint: "liters" },
      Field { title: "Limit", hint: "grams per liter" },
    ],
  }
}

pub fn stock(tank: Tank) -> Form {
  Form {
    purpose: :stock(tank.label),
    title: "Stock a new cohort in {tank.label}",
    fields: [
      Field { title: "Label" },
      Field { title: "Fish" },
      Field { title: "Mean weight", hint: "grams" },
    ],
  }
}

pub fn lose(cohort: Cohort) -> Form {
  var fields: List<Field> = [
    Field { title: "Deaths", hint: "0" },
    Field { title: "Culls", hint: "0" },
  ]
  if cohort.missing() > 0 {
    hint = "0 of the {cohort.missing().with_commas()} missing"
    fields.push(Field { title: "Write off as dead", hint })
  }

  Form { purpose: :lose(cohort.label), title: "Losses in {cohort.label}", fields }
}

pub fn count(cohort: Cohort) -> Form {
  Form {
    purpose: :count(cohort.label),
    title: "Fresh count of {cohort.label}",
    fields: [Field { title: "Fish counted" }],
  }
}

pub fn weigh(cohort: Cohort) -> Form {
  Form {
    purpose: :weigh(cohort.label),
    title: "Weigh {cohort.label}",
    fields: [Field { title: "Mean weight", hint: "grams, last {grams_text(cohort.weight)}" }],
  }
}

pub fn add_found(cohort: Cohort) -> Form {
  Form {
    purpose: :add_found(cohort.label),
    title: "Found fish in {cohort.label}",
    fields: [Field { title: "Fish found", hint: "of the {cohort.extra().with_commas()} extra" }],
  }
}

pub fn ship(cohort: Cohort) -> Form {
  Form {
    purpose: :ship(cohort),
    title: "Ship from {cohort.label}",
    fields: shipping_form.fields(cohort),
  }
}

pub fn Form.action(self) -> Action {
  match @purpose {
    :add_tank => {
      [label, volume, limit] = @fields else panic("these are add_tank's fields")
      :add_tank(Tank {
        label: label.new_label(),
        liters: volume.number(least: 1),
        limit: limit.number(least: 1),
      })
    }
    :stock(tank) => {
      [label, fish, mean] = @fields else panic("these are stock's fields")
      :stock(Batch {
        label: label.new_label(),
        count: fish.number(least: 1),
        grams: mean.weight(),
        tank,
      })
    }
    :lose(cohort) => :lose(Loss { cohort, losses: @losses() })
    :count(cohort) => :count(FreshCount { cohort, counted: @fields[0].number(least: 0) })
    :weigh(cohort) => :weigh(Weighing { cohort, grams: @fields[0].weight() })
    :add_found(cohort) => :add_found(FoundFish { cohort, count: @fields[0].number(least: 1) })
    :ship(cohort) => shipping_form.action(cohort, @fields)
  }
}

fn Form.losses(self) -> Losses {
  Losses {
    deaths: @fields[0].count_or_zero(),
    culls: @fields[1].count_or_zero(),
    written_off: if @fields.get(2) is some(write_off) { write_off.count_or_zero() } else { 0 },
  }
}
