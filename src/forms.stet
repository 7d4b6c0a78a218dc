// The forms that a technician fills in, and how what's typed becomes an action.
import unicode
import ./cohort { Cohort, Losses }
import ./entries { Action, Batch, FoundFish, FreshCount, LastLoad, Loss, Shipping, Split, Weighing }
import ./shipment { Amount, LoadWeight }
import ./tank { Tank }
import ./units {
  Count, FishWeight, Grams, Kilograms, Label, ShipmentWeight, grams_text, max_number,
}

pub data Field { title: Text, typed: Text = "", hint: Text = "" }

pub type Purpose =
  | add_tank
  | stock(tank: Label)
  | split(parent: Cohort, home: Label)
  | lose(cohort: Label)
  | count(cohort: Label)
  | weigh(cohort: Label)
  | add_found(cohort: Label)
  | ship(Cohort)

// `title_end` has a figure, so in a narrow window it's `title` that's shortened.
pub data Form { purpose: Purpose, title: Text, title_end: Text = "", fields: List<Field> }

// `field` is the position of the field that has to be corrected. If the fault depends on the
// board's figures, it may be no fault once the board is up to date.
pub data BadField { field: Size, message: Text, depends_on_board: Bool = false }

pub fn add_tank() -> Form {
  Form {
    purpose: :add_tank,
    title: "Add a tank",
    fields: [
      Field { title: "Label" },
      Field { title: "Volume", hint: "liters" },
      Field { title: "Limit", hint: "grams per liter" },
    ],
  }
}

pub fn stock(tank: Tank) -> Form {
  Form {
    purpose: :stock(tank.label),
    title: "Stock a new cohort in {tank.label}",
    fields: [
      Field { title: "Label" },
      Field { title: "Fish" },
      Field { title: "Mean weight", hint: "grams" },
    ],
  }
}

// A split's first field is about the fish that stay. After it, each child has this many.
pub const fields_per_child = 4

pub fn split(parent: Cohort, home: Tank) -> Form {
  var form = Form {
    purpose: :split(parent, home.label),
    title: "Split {parent.label}",
    title_end: ", which has {parent.on_hand().with_commas()} fish",
    fields: [Field { title: "Grams each of the rest", hint: grams_text(parent.weight) }],
  }

  form.keep_a_blank_child()
  form
}

// A split always has room for one more child, so there's no key to add one.
pub fn Form.keep_a_blank_child(edit self) {
  :split(parent, home) = @purpose else return
  if @child_starts().last() is some(last) and @is_blank_child(last) { return }
  @fields.append([
    Field { title: "Label", hint: "a size class" },
    Field { title: "Fish" },
    Field { title: "Grams each", hint: grams_text(parent.weight) },
    Field { title: "Tank", hint: home },
  ])
}

// A blank weight shows the parent's only for as long as that's what it stands for.
pub fn Form.update_weight_hints(edit self, parent: Cohort) {
  weights = @child_starts().map(start => start + 2) + [0]
  is_new = weights.any(field => Grams.read(@typed(field)) is some(grams) and grams != parent.weight)
  hint = if is_new { "grams" } else { grams_text(parent.weight) }
  for field in weights { @fields[field].hint = hint }
}

// Returns the position of each child's first field.
pub fn Form.child_starts(self) -> List<Size> {
  List.filled_by((@fields.size - 1) / fields_per_child, child => 1 + child * fields_per_child)
}

fn Form.is_blank_child(self, start: Size) -> Bool {
  @fields[start..start + fields_per_child].all(field => unicode.trim(field.typed).is_empty())
}

// Adds up the children's counts, as far as they've been typed.
pub fn Form.leaving(self) -> Int {
  @child_starts().sum(start => @count_or_zero(start + 1) catch _ { 0 })
}

pub fn lose(cohort: Cohort) -> Form {
  var fields: List<Field> = [
    Field { title: "Deaths", hint: "0" },
    Field { title: "Culls", hint: "0" },
  ]
  if cohort.missing() > 0 {
    hint = "0 of the {cohort.missing().with_commas()} missing"
    fields.push(Field { title: "Write off as dead", hint })
  }

  Form { purpose: :lose(cohort.label), title: "Losses in {cohort.label}", fields }
}

pub fn count(cohort: Cohort) -> Form {
  Form {
    purpose: :count(cohort.label),
    title: "Fresh count of {cohort.label}",
    fields: [Field { title: "Fish counted" }],
  }
}

pub fn weigh(cohort: Cohort) -> Form {
  Form {
    purpose: :weigh(cohort.label),
    title: "Weigh {cohort.label}",
    fields: [Field { title: "Mean weight", hint: "grams, last {grams_text(cohort.weight)}" }],
  }
}

pub fn add_found(cohort: Cohort) -> Form {
  Form {
    purpose: :add_found(cohort.label),
    title: "Found fish in {cohort.label}",
    fields: [Field { title: "Fish found", hint: "of the {cohort.extra().with_commas()} extra" }],
  }
}

pub fn ship(cohort: Cohort) -> Form {
  Form {
    purpose: :ship(cohort),
    title: "Ship from {cohort.label}",
    fields: [
      Field { title: "Destination" },
      Field { title: "Fish", hint: "up to {cohort.on_hand().with_commas()}, or all" },
      Field { title: "Kilograms", hint: "in place of fish, or with all" },
      Field { title: "Mean weight", hint: "grams, {grams_text(cohort.weight)} if blank" },
    ],
  }
}

pub fn Form.action(self) -> Action {
  match @purpose {
    :add_tank =>
      :add_tank(Tank { label: @new_label(0), liters: @number(1, 1), limit: @number(2, 1) })
    :stock(tank) =>
      :stock(Batch { label: @new_label(0), count: @number(1, 1), grams: @weight(2), tank })
    :split(parent, home) => :split(@split(parent, home))
    :lose(cohort) => :lose(Loss { cohort, losses: @losses() })
    :count(cohort) => :count(FreshCount { cohort, counted: @number(0, 0) })
    :weigh(cohort) => :weigh(Weighing { cohort, grams: @weight(0) })
    :add_found(cohort) => :add_found(FoundFish { cohort, count: @number(0, 1) })
    :ship(cohort) if @typed(1).equals_no_case_ascii("all") => :ship_all(@last_load(cohort))
    :ship(cohort) => :ship(@shipping(cohort))
  }
}

// A blank tank is the parent's. So is a blank weight, unless another weight is new.
fn Form.split(self, parent: Cohort, home: Label) -> Split {
  // A split that gives any fish a new weight never guesses the weight of the others.
  claim if succeeds
      and (result.rest_grams != parent.weight
        or result.children.any(child => child.grams != parent.weight)) {
    leaving = result.children.sum(child => child.count)
    (every start in @child_starts() { @is_blank_child(start) or not @typed(start + 2).is_empty() })
      and ((parent.live <= leaving and parent.counted <= leaving) or not @typed(0).is_empty())
  }

  starts = @child_starts().filter(start => not @is_blank_child(start))
  children = starts.map(start => Batch {
    label: @new_label(start),
    count: @number(start + 1, 1),
    grams: @weight_or(start + 2, parent.weight),
    tank: if @typed(start + 3).is_empty() { home } else { @label(start + 3, @typed(start + 3)) },
  })

  rest_grams = @weight_or(0, parent.weight)
  if rest_grams != parent.weight or children.any(child => child.grams != parent.weight) {
    for start in starts { @check_weighed(start + 2) }

    // Fish that only one of the counts has stay too, and add to their tank's biomass.
    staying = max(parent.live, parent.counted) - children.sum(child => Int(child.count))
    if staying > 0 { @check_weighed(0) }
  }

  Split { cohort: parent.label, children, rest_grams }
}

fn Form.check_weighed(self, field: Size) {
  if not @typed(field).is_empty() { return }
  reason = "a weight. Once any fish get a new one, the others' can't be guessed"
  fail BadField { ..@bad_field(field, reason), depends_on_board: true }
}

fn Form.losses(self) -> Losses {
  Losses {
    deaths: @count_or_zero(0),
    culls: @count_or_zero(1),
    written_off: if @fields.size > 2 { @count_or_zero(2) } else { 0 },
  }
}

fn Form.shipping(self, cohort: Cohort) -> Shipping {
  Shipping {
    cohort: cohort.label,
    to: @new_label(0),
    amount: @amount(),
    grams: @weight_or(3, cohort.weight),
  }
}

fn Form.amount(self) -> Amount {
  match (@typed(1).is_empty(), @typed(2).is_empty()) {
    (false, true) => :fish(@number(1, 1))
    (true, false) => :kilograms(@kilograms(2))
    (true, true) => fail BadField { field: 1, message: "Enter either fish or kilograms." }
    (false, false) => fail BadField { field: 1, message: "Enter fish or kilograms, but not both." }
  }
}

// What depends on the cohort's counts is left for the ledger to refuse, since the board then checks
// that they aren't out of date. The larger count is never zero for a cohort on the board.
fn Form.last_load(self, cohort: Cohort) -> LastLoad {
  LastLoad {
    cohort: cohort.label,
    to: @new_label(0),
    fish: max(cohort.live, cohort.counted),
    weight: @load_weight(cohort.weight),
  }
}

fn Form.load_weight(self, usual: FishWeight) -> LoadWeight {
  if @typed(2).is_empty() { return :grams_each(@weight_or(3, usual)) }
  if @typed(3).is_empty() { return :kilograms(@kilograms(2)) }
  fail BadField { field: 3, message: "With all, enter kilograms or a mean weight, but not both." }
}

fn Form.typed(self, field: Size) -> Str { unicode.trim(@fields[field].typed) }

fn Form.bad_field(self, field: Size, wanted: Str) -> BadField {
  BadField { field, message: "{@fields[field].title}: enter {wanted}." }
}

fn Form.label(self, field: Size, text: Str) -> Label {
  Label.of(text) else fail @bad_field(field, "some printable text")
}

// Only new labels are held to this. Older files have others, which must still load and be typed.
fn Form.new_label(self, field: Size) -> Label {
  text = unicode.words(@typed(field)).join(" ")
  if text.chars.first_where(char => unicode.category(char) == :format) is some(char) {
    code = Int(char).hex(4).upper_ascii()
    message = "{@fields[field].title}: this has an invisible character, U+{code}. Type it again."
    fail BadField { field, message }
  }

  @label(field, text)
}

fn Form.number(self, field: Size, least: Int) -> Int {
  claim if succeeds { least <= result <= max_number }

  if @typed(field).parse_digits(10) is some(number) and least <= number <= max_number {
    return Int(number)
  }

  fail @bad_field(field, "a whole number from {least} to {max_number.with_commas()}")
}

fn Form.count_or_zero(self, field: Size) -> Count {
  if @typed(field).is_empty() { 0 } else { @number(field, 0) }
}

fn Form.weight_or(self, field: Size, usual: FishWeight) -> FishWeight {
  if @typed(field).is_empty() { usual } else { @weight(field) }
}

fn Form.weight(self, field: Size) -> FishWeight {
  if Grams.read(@typed(field)) is some(grams) and FishWeight.of(grams) is some(weight) {
    return weight
  }

  fail @bad_field(field, "grams from 0.001 to 999999.999")
}

fn Form.kilograms(self, field: Size) -> ShipmentWeight {
  if Kilograms.read(@typed(field)) is some(number) and ShipmentWeight.of(number) is some(weight) {
    return weight
  }

  fail @bad_field(field, "a weight from 0.001 to 999999.999")
}
