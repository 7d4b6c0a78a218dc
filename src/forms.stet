// The forms that a technician fills in, and how what's typed becomes an action.
import ./cohort { Cohort, Losses }
import ./entries { Action, Batch, FoundFish, FreshCount, Loss, Split, Weighing }
import ./field { BadField, Field }
import ./shipping_form
import ./tank { Tank }
import ./units { Grams, Label, grams_text }

pub type Purpose =
  | add_tank
  | stock(tank: Label)
  | split(parent: Cohort, home: Label)
  | lose(cohort: Label)
  | count(cohort: Label)
  | weigh(cohort: Label)
  | add_found(cohort: Label)
  | ship(Cohort)

// `title_end` has a figure, so in a narrow window it's `title` that's shortened.
pub data Form { purpose: Purpose, title: Text, title_end: Text = "", fields: List<Field> }

pub fn add_tank() -> Form {
  Form {
    purpose: :add_tank,
    title: "Add a tank",
    fields: [
      Field { title: "Label" },
      Field { title: "Volume", hint: "liters" },
      Field { title: "Limit", hint: "grams per liter" },
    ],
  }
}

pub fn stock(tank: Tank) -> Form {
  Form {
    purpose: :stock(tank.label),
    title: "Stock a new cohort in {tank.label}",
    fields: [
      Field { title: "Label" },
      Field { title: "Fish" },
      Field { title: "Mean weight", hint: "grams" },
    ],
  }
}

// A split's first field is about the fish that stay. After it, each child has this many.
pub const fields_per_child = 4

pub fn split(parent: Cohort, home: Tank) -> Form {
  var form = Form {
    purpose: :split(parent, home.label),
    title: "Split {parent.label}",
    title_end: ", which has {parent.on_hand().with_commas()} fish",
    fields: [Field { title: "Grams each of the rest", hint: grams_text(parent.weight) }],
  }

  form.keep_a_blank_child()
  form
}

// A split always has room for one more child, so there's no key to add one.
pub fn Form.keep_a_blank_child(edit self) {
  :split(parent, home) = @purpose else return
  if @child_starts().last() is some(last) and @is_blank_child(last) { return }
  row = @child_starts().size
  @fields.append([
    Field { title: "Label", hint: "a size class", row },
    Field { title: "Fish", row },
    Field { title: "Grams each", hint: grams_text(parent.weight), row },
    Field { title: "Tank", hint: home, row },
  ])
}

// A blank weight shows the parent's only for as long as that's what it stands for.
pub fn Form.update_weight_hints(edit self, parent: Cohort) {
  weights = @child_starts().map(start => start + 2) + [0]
  is_new =
    weights.any(at => Grams.read(@fields[at].trimmed()) is some(grams) and grams != parent.weight)
  hint = if is_new { "grams" } else { grams_text(parent.weight) }
  for at in weights { @fields[at].hint = hint }
}

// Returns the position of each child's first field.
pub fn Form.child_starts(self) -> List<Size> {
  List.filled_by((@fields.size - 1) / fields_per_child, child => 1 + child * fields_per_child)
}

fn Form.is_blank_child(self, start: Size) -> Bool {
  @fields[start..start + fields_per_child].all(field => field.is_blank())
}

// Adds up the children's counts, as far as they've been typed.
pub fn Form.leaving(self) -> Int {
  @child_starts().sum(start => @fields[start + 1].count_or_zero() catch _ { 0 })
}

pub fn lose(cohort: Cohort) -> Form {
  var fields: List<Field> = [
    Field { title: "Deaths", hint: "0" },
    Field { title: "Culls", hint: "0" },
  ]
  if cohort.missing() > 0 {
    hint = "0 of the {cohort.missing().with_commas()} missing"
    fields.push(Field { title: "Write off as dead", hint })
  }

  Form { purpose: :lose(cohort.label), title: "Losses in {cohort.label}", fields }
}

pub fn count(cohort: Cohort) -> Form {
  Form {
    purpose: :count(cohort.label),
    title: "Fresh count of {cohort.label}",
    fields: [Field { title: "Fish counted" }],
  }
}

pub fn weigh(cohort: Cohort) -> Form {
  Form {
    purpose: :weigh(cohort.label),
    title: "Weigh {cohort.label}",
    fields: [Field { title: "Mean weight", hint: "grams, last {grams_text(cohort.weight)}" }],
  }
}

pub fn add_found(cohort: Cohort) -> Form {
  Form {
    purpose: :add_found(cohort.label),
    title: "Found fish in {cohort.label}",
    fields: [Field { title: "Fish found", hint: "of the {cohort.extra().with_commas()} extra" }],
  }
}

pub fn ship(cohort: Cohort) -> Form {
  Form {
    purpose: :ship(cohort),
    title: "Ship from {cohort.label}",
    fields: shipping_form.fields(cohort),
  }
}

pub fn Form.action(self) -> Action {
  match @purpose {
    :add_tank => {
      [label, volume, limit] = @fields else panic("these are add_tank's fields")
      :add_tank(Tank {
        label: label.new_label(),
        liters: volume.number(least: 1),
        limit: limit.number(least: 1),
      })
    }
    :stock(tank) => {
      [label, fish, mean] = @fields else panic("these are stock's fields")
      :stock(Batch {
        label: label.new_label(),
        count: fish.number(least: 1),
        grams: mean.weight(),
        tank,
      })
    }
    :split(parent, home) => :split(@split(parent, home))
    :lose(cohort) => :lose(Loss { cohort, losses: @losses() })
    :count(cohort) => :count(FreshCount { cohort, counted: @fields[0].number(least: 0) })
    :weigh(cohort) => :weigh(Weighing { cohort, grams: @fields[0].weight() })
    :add_found(cohort) => :add_found(FoundFish { cohort, count: @fields[0].number(least: 1) })
    :ship(cohort) => shipping_form.action(cohort, @fields)
  }
}

// A blank tank is the parent's. So is a blank weight, unless another weight is new.
fn Form.split(self, parent: Cohort, home: Label) -> Split {
  // A split that gives any fish a new weight never guesses the weight of the others.
  claim if succeeds
      and (result.rest_grams != parent.weight
        or result.children.any(child => child.grams != parent.weight)) {
    leaving = result.children.sum(child => child.count)
    (every start in @child_starts() { @is_blank_child(start) or not @fields[start + 2].is_blank() })
      and ((parent.live <= leaving and parent.counted <= leaving) or not @fields[0].is_blank())
  }

  starts = @child_starts().filter(start => not @is_blank_child(start))
  children = starts.map(start => Batch {
    label: @fields[start].new_label(),
    count: @fields[start + 1].number(least: 1),
    grams: @fields[start + 2].weight_or(parent.weight),
    tank: if @fields[start + 3].is_blank() { home } else { @fields[start + 3].label() },
  })

  rest_grams = @fields[0].weight_or(parent.weight)
  if rest_grams != parent.weight or children.any(child => child.grams != parent.weight) {
    for start in starts { check_weighed(@fields[start + 2]) }

    // Fish that only one of the counts has stay too, and add to their tank's biomass.
    staying = max(parent.live, parent.counted) - children.sum(child => Int(child.count))
    if staying > 0 { check_weighed(@fields[0]) }
  }

  Split { cohort: parent.label, children, rest_grams }
}

fn check_weighed(weight: Field) {
  if not weight.is_blank() { return }
  message =
    "{weight.title}: enter a weight. Once any fish get a new one, the others' can't be guessed."
  fail BadField { field: weight.name(), message, depends_on_board: true }
}

fn Form.losses(self) -> Losses {
  Losses {
    deaths: @fields[0].count_or_zero(),
    culls: @fields[1].count_or_zero(),
    written_off: if @fields.get(2) is some(write_off) { write_off.count_or_zero() } else { 0 },
  }
}
