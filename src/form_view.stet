// How the forms are drawn. A function that draws inputs returns true when Enter is pressed in one.
import unicode
import extra/term_ui as ui
import extra/tui { Style }
import ./field { Field }
import ./forms { Form }
import ./split_form { ChildRow, SplitForm }

const gap = 1
const field_title_width = 23

// The largest weight fits in its column, with the cursor after it.
const grams_width: ui.Length = :fixed(11)

pub fn fields(edit form: Form, room: Size) -> Bool {
  // If a hint wouldn't fit beside its title, each input goes below its title, at the full width.
  beside = room - field_title_width - gap
  is_stacked = form.fields.any(field => unicode.display_width(field.hint) > beside)
  var is_submitted = false
  for edit field in form.fields {
    if titled_input(edit field, is_stacked) { is_submitted = true }
  }

  is_submitted
}

// In a narrow window it's the label that's shortened, and not the figure.
pub fn split_title(form: SplitForm, room: Size) -> Text {
  end = ", which has {form.parent.on_hand().with_commas()} fish"
  unicode.truncate("Split {form.parent.label}", room - end.size) + end
}

pub fn split_table(edit form: SplitForm, room: Size) -> Bool {
  var is_submitted = false
  weight_hint = form.weight_hint()
  ui.row(gap: gap, () => {
    first = form.rows[0]
    column_title(first.label)
    column_title(first.fish)
    column_title(first.grams, grams_width)
    column_title(first.tank)
  })

  // The children scroll, so that the total and any refusal stay in view.
  ui.scroll("children", takes_focus: false, height: :at_most(10), () => {
    for edit row in form.rows {
      if child_inputs(edit row, weight_hint) { is_submitted = true }
    }
  })

  ui.separator()
  ui.text(split_total(form, room))
  titled_input(edit form.rest_grams, hint: weight_hint) or is_submitted
}

fn split_total(form: SplitForm, room: Size) -> Text {
  leaving = form.leaving()
  staying = form.parent.on_hand() - leaving
  if staying < 0 {
    return "{leaving.with_commas()} leave, which is {(-staying).with_commas()} too many."
  }

  // This wraps, so the label and its full stop can have a line to themselves.
  label = unicode.truncate(form.parent.label, room - ".".size)
  "{leaving.with_commas()} leave, and {staying.with_commas()} stay in {label}."
}

fn child_inputs(edit row: ChildRow, weight_hint: Str) -> Bool {
  var is_submitted = false
  ui.row(gap: gap, () => {
    if input(edit row.label) { is_submitted = true }
    if input(edit row.fish) { is_submitted = true }
    if input(edit row.grams, grams_width, hint: weight_hint) { is_submitted = true }
    if input(edit row.tank) { is_submitted = true }
  })

  is_submitted
}

fn titled_input(edit field: Field, is_stacked: Bool = false, hint: Str? = none) -> Bool {
  if is_stacked { ui.label(field.title) }
  var is_submitted = false
  ui.row(gap: gap, () => {
    if is_stacked {
      ui.label("", width: :fixed(1))
    } else {
      ui.label(field.title, width: :fixed(field_title_width))
    }

    is_submitted = input(edit field, hint: hint)
  })

  is_submitted
}

// `hint` takes the place of the field's own. An input would cut one that's too long with no sign of
// it, so that's shortened here.
fn input(edit field: Field, width: ui.Length = :fill, hint: Str? = none) -> Bool {
  var is_submitted = false
  ui.with_size(width, :fixed(1), (columns, _) => {
    placeholder = unicode.truncate(hint else field.hint, columns)
    is_submitted = ui.text_input(field.name(), edit field.typed, placeholder: placeholder)
  })

  is_submitted
}

fn column_title(field: Field, width: ui.Length = :fill) {
  ui.label(field.title, style: Style { bold: true }, width: width)
}
