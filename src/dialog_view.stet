// How the dialogs that open over the board are drawn. What Enter does in them is up to the App.
import time
import unicode
import extra/term_ui as ui
import extra/tui { Style }
import ./app { App, Notice }
import ./board { Row }
import ./board_view { unbalanced_style }
import ./dialogs { Dialog, History, MoveList, Picker, Question, Report }
import ./entries { Entry }
import ./field { Field }
import ./forms { Form }
import ./ledger { Ledger }
import ./split_form { ChildRow, SplitForm }

const dialog_width = 72
const border_width = 4  // This is both sides, with their padding.
const field_title_width = 23

pub fn show(edit state: App, today: time.Date, columns: Size) {
  var dialog = state.dialog else return
  room = max(min(columns, dialog_width) - border_width, 0)
  frame = frame_of(dialog, room)
  ui.dialog(frame.name, frame.title, width: frame.width, height: frame.height, () => {
    is_submitted = contents(edit dialog, state, room)
    state.keep_edits(dialog)
    notice_text(state.notice)
    dim_text(frame.keys)
    if is_submitted and state.submit(today) is some(field) { ui.focus(field) }
    if ui.is_pressed(:escape) { state.close() }
  })
}

pub fn notice_text(notice: Notice?) {
  match notice else return {
    :done(text) => ui.text(text, style: Style { color: :green })
    :problem(text) => ui.text(text, style: Style { color: :red, bold: true })
  }
}

// What's around a dialog's contents. `keys` goes at its foot.
data Frame {
  name: Text,
  title: Text,
  keys: Text,
  width: ui.Length = :fixed(dialog_width),
  height: ui.Length = :fit,
}

fn frame_of(dialog: Dialog, room: Size) -> Frame {
  match dialog {
    :form(form) => form_frame(unicode.truncate(form.title, room))
    :split(form) => form_frame(split_title(form, room))
    :move(list) => picker_frame("move", "Move {list.cohort} to")
    :jump(_) => picker_frame("jump", "Jump to a tank or cohort")
    :question(:undo(_), _) => question_frame("Remove the last entry?")
    :question(:retire(_), _) => question_frame("Retire this tank?")
    :history(history) => page_frame("history", history.title)
    :report(_) => page_frame("report", "Lots")
  }
}

fn form_frame(title: Str) -> Frame {
  Frame { name: "form", title, keys: "Enter record   Tab next field   Esc cancel" }
}

fn picker_frame(verb: Str, title: Str) -> Frame {
  Frame { name: verb, title, keys: "Enter {verb}   ↑↓ choose   Esc cancel" }
}

fn question_frame(title: Str) -> Frame {
  Frame { name: "question", title, keys: "Enter answer   Esc keep it" }
}

fn page_frame(name: Str, title: Str) -> Frame {
  Frame { name, title, keys: "↑↓ scroll   Esc close", width: :percent(95), height: :percent(90) }
}

// `room` is the width inside the frame. Returns true when Enter is pressed in an input.
fn contents(edit dialog: Dialog, state: App, room: Size) -> Bool {
  match edit dialog {
    :form(form) => return form_fields(edit form, room)
    :split(form) => return split_fields(edit form, room)
    :move(list) => return move_choices(edit list, room)
    :jump(picker) => return jump_choices(edit picker, state.book.ledger, state.rows)
    :question(question, answer) => return question_input(question, edit answer)
    :history(history) => history_lines(history, state.book.entries)
    :report(report) => report_lines(edit report)
  }

  false
}

// In a narrow window it's the label that's shortened, and not the figure.
fn split_title(form: SplitForm, room: Size) -> Text {
  end = ", which has {form.parent.on_hand().with_commas()} fish"
  unicode.truncate("Split {form.parent.label}", room - end.size) + end
}

// This and the next four return true when Enter is pressed in a field.
fn form_fields(edit form: Form, room: Size) -> Bool {
  // If a hint wouldn't fit beside its title, each input goes below its title, at the full width.
  beside = room - field_title_width - 1
  is_stacked = form.fields.any(field => unicode.display_width(field.hint) > beside)
  var is_submitted = false
  for edit field in form.fields {
    if titled_input(edit field, is_stacked) { is_submitted = true }
  }

  is_submitted
}

// The largest weight fits in its column, with the cursor after it.
const grams_width: ui.Length = :fixed(11)

// A table with a row for each child.
fn split_fields(edit form: SplitForm, room: Size) -> Bool {
  var is_submitted = false
  weight_hint = form.weight_hint()
  ui.row(gap: 1, () => {
    first = form.rows[0]
    column_title(first.label)
    column_title(first.fish)
    column_title(first.grams, grams_width)
    column_title(first.tank)
  })

  // The children scroll, so that the total and any refusal stay in view.
  ui.scroll("children", takes_focus: false, height: :at_most(10), () => {
    for edit row in form.rows {
      if child_inputs(edit row, weight_hint) { is_submitted = true }
    }
  })

  ui.separator()
  leaving = form.leaving()
  staying = form.parent.on_hand() - leaving
  rest = if staying < 0 {
    "which is {(-staying).with_commas()} too many"
  } else {
    "and {staying.with_commas()} stay in {unicode.truncate(form.parent.label, room - 1)}"
  }

  ui.text("{leaving.with_commas()} leave, {rest}.")
  titled_input(edit form.rest_grams, hint: weight_hint) or is_submitted
}

fn child_inputs(edit row: ChildRow, weight_hint: Str) -> Bool {
  var is_submitted = false
  ui.row(gap: 1, () => {
    if input(edit row.label) { is_submitted = true }
    if input(edit row.fish) { is_submitted = true }
    if input(edit row.grams, grams_width, hint: weight_hint) { is_submitted = true }
    if input(edit row.tank) { is_submitted = true }
  })

  is_submitted
}

fn titled_input(edit field: Field, is_stacked: Bool = false, hint: Str? = none) -> Bool {
  if is_stacked { ui.label(field.title) }
  var is_submitted = false
  ui.row(gap: 1, () => {
    if is_stacked {
      ui.label("", width: :fixed(1))
    } else {
      ui.label(field.title, width: :fixed(field_title_width))
    }

    is_submitted = input(edit field, hint: hint)
  })

  is_submitted
}

// `hint` takes the place of the field's own. An input would cut one that's too long with no sign of
// it, so that's shortened here.
fn input(edit field: Field, width: ui.Length = :fill, hint: Str? = none) -> Bool {
  var is_submitted = false
  ui.with_size(width, :fixed(1), (columns, _) => {
    placeholder = unicode.truncate(hint else field.hint, columns)
    is_submitted = ui.text_input(field.name(), edit field.typed, placeholder: placeholder)
  })

  is_submitted
}

fn column_title(field: Field, width: ui.Length = :fill) {
  ui.label(field.title, style: Style { bold: true }, width: width)
}

fn move_choices(edit list: MoveList, room: Size) -> Bool {
  // A preview wraps if it has to, and always leaves room for the start of the tank's label.
  (least_label, gap, scroll_bar) = (5, 1, 1)
  width: ui.Length = :at_most(max(room - least_label - gap - scroll_bar, 0))
  pick(edit list.picker, index => {
    (tank, preview) = list.tanks[index]
    match preview {
      :already_here => ui.label("already here")
      :fits(density) => ui.text("would be {density} / {tank.limit} g/L", width: width)
      :no_room(density) => ui.text("no room: would be {density} / {tank.limit} g/L", width: width)
    }
  })
}

fn jump_choices(edit picker: Picker, state: Ledger, rows: [Row]) -> Bool {
  pick(edit picker, index => {
    row = rows[index]
    ui.label(if row.cohort is none { "tank" } else { "cohort in {state.tanks.at(row.tank).label}" })
  })
}

// Draws an input above the labels that match it.
fn pick(edit picker: Picker, draw_detail: fn(Size)) -> Bool {
  is_submitted = ui.text_input("search", edit picker.typed, placeholder: "type part of a label")
  if ui.has_changed("search", picker.typed) { picker.selected = 0 }
  found = picker.matches()
  ui.separator()
  if found.is_empty() {
    dim_text("Nothing matches.")
    return is_submitted
  }

  picker.selected = ui.list(
    "matches",
    found.size,
    picker.selected,
    takes_focus: false,
    height: :fixed(8),
    row => {
      index = found[row]
      ui.row(gap: 1, () => {
        ui.label(picker.labels[index], width: :fill)
        draw_detail(index)
      })
    },
  )
  is_submitted
}

fn question_input(question: Question, edit answer: Text) -> Bool {
  (subject, verb) = match question {
    :undo(last) => ("{last.date}  {last.action.describe()}", "remove")
    :retire(tank) => (Text(tank), "retire")
  }

  // A long entry scrolls, so that its start and the answer are both in view.
  ui.scroll("subject", takes_focus: false, height: :at_most(10), () => ui.text(subject))
  ui.text_input("answer", edit answer, placeholder: "type yes to {verb} it")
}

fn history_lines(history: History, entries: [Entry]) {
  ui.scroll_list("entries", history.shown.size, follows_end: true, row => {
    entry = entries[history.shown[row]]
    ui.row(gap: 2, () => {
      ui.label("{entry.date}", style: Style { dim: true }, width: :fixed(10))
      ui.text(entry.action.describe(), width: :fill)
    })
  })
}

fn report_lines(edit report: Report) {
  if report.lines.is_empty() { ui.text("There are no lots yet.") }
  ui.scroll_list("lots", report.lines.size, row => {
    line = report.lines[row]
    style = if line.is_highlighted { unbalanced_style } else { Style { bold: line.is_heading } }
    ui.row(() => {
      if not line.is_heading { ui.label("", width: :fixed(2)) }
      ui.text(line.text, style: style, width: :fill)
    })
  })

  // The list can only be scrolled once it has been drawn.
  if report.opens_at.take() is some(line) { ui.scroll_to("lots", line) }
}

fn dim_text(text: Str) { ui.text(text, style: Style { dim: true }) }
