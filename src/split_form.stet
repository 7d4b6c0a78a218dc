// The form for a split: a row for each child, and then the weight of the fish that stay.
import ./cohort { Cohort }
import ./entries { Action, Batch, Split }
import ./field { BadField, Field }
import ./units { Grams, Label, grams_text }

// A row that's left blank makes no child.
pub data ChildRow { label: Field, fish: Field, grams: Field, tank: Field }

// `home` is the parent's tank. The weights have no hints of their own, as they share `weight_hint`.
pub data SplitForm { parent: Cohort, home: Label, rows: List<ChildRow>, rest_grams: Field }

pub fn SplitForm.new(parent: Cohort, home: Label) -> SplitForm {
  rest_grams = Field { title: "Grams each of the rest" }
  SplitForm { parent, home, rows: [blank_row(0, home)], rest_grams }
}

fn blank_row(row: Size, home: Label) -> ChildRow {
  ChildRow {
    label: Field { title: "Label", hint: "a size class", row },
    fish: Field { title: "Fish", row },
    grams: Field { title: "Grams each", row },
    tank: Field { title: "Tank", hint: home, row },
  }
}

fn ChildRow.is_blank(self) -> Bool {
  @label.is_blank() and @fish.is_blank() and @grams.is_blank() and @tank.is_blank()
}

// A split always has room for one more child, so there's no key to add one.
pub fn SplitForm.keep_a_blank_row(edit self) {
  if @rows.last() is some(last) and last.is_blank() { return }
  @rows.push(blank_row(@rows.size, @home))
}

// Adds up the children's counts, as far as they've been typed.
pub fn SplitForm.leaving(self) -> Int {
  @rows.sum(row => row.fish.count_or_zero() catch _ { 0 })
}

// A blank weight stands for the parent's, until this is true.
fn SplitForm.has_new_weight(self) -> Bool {
  @is_new_weight(@rest_grams) or @rows.any(row => @is_new_weight(row.grams))
}

fn SplitForm.is_new_weight(self, weight: Field) -> Bool {
  Grams.read(weight.trimmed()) is some(grams) and grams != @parent.weight
}

pub fn SplitForm.weight_hint(self) -> Text {
  if @has_new_weight() { "grams" } else { grams_text(@parent.weight) }
}

pub fn SplitForm.action(self) -> Action { :split(@read()) }

// A blank tank is the parent's. So is a blank weight, unless another weight is new.
fn SplitForm.read(self) -> Split {
  // A split that gives any fish a new weight never guesses the weight of the others.
  claim if succeeds
      and (result.rest_grams != @parent.weight
        or result.children.any(child => child.grams != @parent.weight)) {
    leaving = result.children.sum(child => child.count)
    (every row in @rows { row.is_blank() or not row.grams.is_blank() })
      and ((@parent.live <= leaving and @parent.counted <= leaving) or not @rest_grams.is_blank())
  }

  var children = List<Batch>()
  filled_in = @rows.filter(row => not row.is_blank())
  for row in filled_in {
    invariant @has_new_weight() or children.all(child => child.grams == @parent.weight)

    children.push(Batch {
      label: row.label.new_label(),
      count: row.fish.number(least: 1),
      grams: row.grams.weight_or(@parent.weight),
      tank: if row.tank.is_blank() { @home } else { row.tank.label() },
    })
  }

  rest_grams = @rest_grams.weight_or(@parent.weight)
  if @has_new_weight() {
    for row in filled_in { check_weighed(row.grams) }

    // Fish that only one of the counts has stay too, and add to their tank's biomass.
    staying = max(@parent.live, @parent.counted) - children.sum(child => Int(child.count))
    if staying > 0 { check_weighed(@rest_grams) }
  }

  Split { cohort: @parent.label, children, rest_grams }
}

// This is no mere slip, since it's the parent's weight and counts that make the weight necessary.
fn check_weighed(weight: Field) {
  if not weight.is_blank() { return }
  reason = "Once any fish get a new one, the others' can't be guessed."
  message = "{weight.title}: enter a weight. {reason}"
  fail BadField { field: weight.name(), setback: :ruled_out(message) }
}
