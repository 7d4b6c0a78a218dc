// The dialogs that open over the board.
import time
import unicode
import extra/term_ui as ui
import extra/tui { Style }
import ./app { App, Notice }
import ./board { Row }
import ./board_view { unbalanced_style }
import ./dialogs { History, MoveList, Picker, Question, Report }
import ./field { Field }
import ./forms { Form }
import ./ledger { Ledger }
import ./split_form { ChildRow, SplitForm }

const dialog_width = 72
const border_width = 4  // This is both sides, with their padding.
const field_title_width = 23

pub fn show(edit state: App, today: time.Date, columns: Size) {
  room = max(min(columns, dialog_width) - border_width, 0)
  match state.dialog else return {
    :form(form) => form_dialog(edit state, form, today, room)
    :split(form) => split_dialog(edit state, form, today, room)
    :move(list) => move_dialog(edit state, list, today, room)
    :jump(picker) => jump_dialog(edit state, picker, today)
    :question(question, answer) => question_dialog(edit state, question, answer, today)
    :history(history) => history_dialog(edit state, history)
    :report(report) => report_dialog(edit state, report)
  }
}

pub fn notice_text(notice: Notice?) {
  match notice else return {
    :done(text) => ui.text(text, style: Style { color: :green })
    :problem(text) => ui.text(text, style: Style { color: :red, bold: true })
  }
}

fn form_dialog(edit state: App, form: Form, today: time.Date, room: Size) {
  var edited = form
  ui.dialog("form", unicode.truncate(form.title, room), width: :fixed(dialog_width), () => {
    is_submitted = form_fields(edit edited, room)
    state.dialog = :form(edited)
    notice_text(state.notice)
    dim_text("Enter record   Tab next field   Esc cancel")
    if is_submitted { submit(edit state, today) }

    if ui.is_pressed(:escape) { state.close() }
  })
}

fn split_dialog(edit state: App, form: SplitForm, today: time.Date, room: Size) {
  // In a narrow window it's the label that's shortened, and not the figure.
  title_end = ", which has {form.parent.on_hand().with_commas()} fish"
  title = unicode.truncate("Split {form.parent.label}", room - title_end.size) + title_end
  var edited = form
  ui.dialog("form", title, width: :fixed(dialog_width), () => {
    is_submitted = split_fields(edit edited, room)
    edited.keep_a_blank_row()
    state.dialog = :split(edited)
    notice_text(state.notice)
    dim_text("Enter record   Tab next field   Esc cancel")
    if is_submitted { submit(edit state, today) }

    if ui.is_pressed(:escape) { state.close() }
  })
}

// This and the next four return true when Enter is pressed in a field.
fn form_fields(edit form: Form, room: Size) -> Bool {
  // If a hint wouldn't fit beside its title, each input goes below its title, at the full width.
  beside = room - field_title_width - 1
  is_stacked = form.fields.any(field => unicode.display_width(field.hint) > beside)
  var is_submitted = false
  for edit field in form.fields {
    if titled_input(edit field, is_stacked) { is_submitted = true }
  }

  is_submitted
}

// The largest weight fits in its column, with the cursor after it.
const grams_width: ui.Length = :fixed(11)

// A table with a row for each child.
fn split_fields(edit form: SplitForm, room: Size) -> Bool {
  var is_submitted = false
  weight_hint = form.weight_hint()
  ui.row(gap: 1, () => {
    first = form.rows[0]
    column_title(first.label)
    column_title(first.fish)
    column_title(first.grams, grams_width)
    column_title(first.tank)
  })

  // The children scroll, so that the total and any refusal stay in view.
  ui.scroll("children", takes_focus: false, height: :at_most(10), () => {
    for edit row in form.rows {
      if child_inputs(edit row, weight_hint) { is_submitted = true }
    }
  })

  ui.separator()
  leaving = form.leaving()
  staying = form.parent.on_hand() - leaving
  rest = if staying < 0 {
    "which is {(-staying).with_commas()} too many"
  } else {
    "and {staying.with_commas()} stay in {unicode.truncate(form.parent.label, room - 1)}"
  }

  ui.text("{leaving.with_commas()} leave, {rest}.")
  titled_input(edit form.rest_grams, hint: weight_hint) or is_submitted
}

fn child_inputs(edit row: ChildRow, weight_hint: Str) -> Bool {
  var is_submitted = false
  ui.row(gap: 1, () => {
    if input(edit row.label) { is_submitted = true }
    if input(edit row.fish) { is_submitted = true }
    if input(edit row.grams, grams_width, hint: weight_hint) { is_submitted = true }
    if input(edit row.tank) { is_submitted = true }
  })

  is_submitted
}

fn titled_input(edit field: Field, is_stacked: Bool = false, hint: Str? = none) -> Bool {
  if is_stacked { ui.label(field.title) }
  var is_submitted = false
  ui.row(gap: 1, () => {
    if is_stacked {
      ui.label("", width: :fixed(1))
    } else {
      ui.label(field.title, width: :fixed(field_title_width))
    }

    is_submitted = input(edit field, hint: hint)
  })

  is_submitted
}

// `hint` takes the place of the field's own. An input would cut one that's too long with no sign of
// it, so that's shortened here.
fn input(edit field: Field, width: ui.Length = :fill, hint: Str? = none) -> Bool {
  var is_submitted = false
  ui.with_size(width, :fixed(1), (columns, _) => {
    placeholder = unicode.truncate(hint else field.hint, columns)
    is_submitted = ui.text_input(field.name(), edit field.typed, placeholder: placeholder)
  })

  is_submitted
}

fn column_title(field: Field, width: ui.Length = :fill) {
  ui.label(field.title, style: Style { bold: true }, width: width)
}

fn submit(edit state: App, today: time.Date) {
  if state.submit(today) is some(field) { ui.focus(field) }
}

fn move_dialog(edit state: App, list: MoveList, today: time.Date, room: Size) {
  var edited = list
  ui.dialog("move", "Move {list.cohort} to", width: :fixed(dialog_width), () => {
    is_submitted = move_choices(edit edited, room)
    state.dialog = :move(edited)
    notice_text(state.notice)
    dim_text("Enter move   ↑↓ choose   Esc cancel")
    if is_submitted { submit(edit state, today) }
    if ui.is_pressed(:escape) { state.close() }
  })
}

fn move_choices(edit list: MoveList, room: Size) -> Bool {
  // A preview wraps if it has to, and always leaves room for the start of the tank's label.
  (least_label, gap, scroll_bar) = (5, 1, 1)
  width: ui.Length = :at_most(max(room - least_label - gap - scroll_bar, 0))
  pick(edit list.picker, index => {
    (tank, preview) = list.tanks[index]
    match preview {
      :already_here => ui.label("already here")
      :fits(density) => ui.text("would be {density} / {tank.limit} g/L", width: width)
      :no_room(density) => ui.text("no room: would be {density} / {tank.limit} g/L", width: width)
    }
  })
}

fn jump_dialog(edit state: App, picker: Picker, today: time.Date) {
  var edited = picker
  ui.dialog("jump", "Jump to a tank or cohort", width: :fixed(dialog_width), () => {
    is_submitted = jump_choices(edit edited, state.book.ledger, state.rows)
    state.dialog = :jump(edited)
    dim_text("Enter jump   ↑↓ choose   Esc cancel")
    if is_submitted { submit(edit state, today) }
    if ui.is_pressed(:escape) { state.close() }
  })
}

fn jump_choices(edit picker: Picker, state: Ledger, rows: [Row]) -> Bool {
  pick(edit picker, index => {
    row = rows[index]
    ui.label(if row.cohort is none { "tank" } else { "cohort in {state.tanks.at(row.tank).label}" })
  })
}

// Draws an input above the labels that match it.
fn pick(edit picker: Picker, draw_detail: fn(Size)) -> Bool {
  is_submitted = ui.text_input("search", edit picker.typed, placeholder: "type part of a label")
  if ui.has_changed("search", picker.typed) { picker.selected = 0 }
  found = picker.matches()
  ui.separator()
  if found.is_empty() {
    dim_text("Nothing matches.")
    return is_submitted
  }

  picker.selected = ui.list(
    "matches",
    found.size,
    picker.selected,
    takes_focus: false,
    height: :fixed(8),
    row => {
      index = found[row]
      ui.row(gap: 1, () => {
        ui.label(picker.labels[index], width: :fill)
        draw_detail(index)
      })
    },
  )
  is_submitted
}

fn question_dialog(edit state: App, question: Question, answer: Str, today: time.Date) {
  (title, subject, verb) = match question {
    :undo(last) => ("Remove the last entry?", "{last.date}  {last.action.describe()}", "remove")
    :retire(tank) => ("Retire this tank?", Text(tank), "retire")
  }

  var edited = Text(answer)
  ui.dialog("question", title, width: :fixed(dialog_width), () => {
    // A long entry scrolls, so that its start and the answer are both in view.
    ui.scroll("subject", takes_focus: false, height: :at_most(10), () => ui.text(subject))
    is_submitted = ui.text_input("answer", edit edited, placeholder: "type yes to {verb} it")
    state.dialog = :question(question, edited)
    notice_text(state.notice)
    dim_text("Enter answer   Esc keep it")
    if is_submitted { submit(edit state, today) }
    if ui.is_pressed(:escape) { state.close() }
  })
}

fn history_dialog(edit state: App, history: History) {
  ui.dialog("history", history.title, width: :percent(95), height: :percent(90), () => {
    ui.scroll_list("entries", history.shown.size, follows_end: true, row => {
      entry = state.book.entries[history.shown[row]]
      ui.row(gap: 2, () => {
        ui.label("{entry.date}", style: Style { dim: true }, width: :fixed(10))
        ui.text(entry.action.describe(), width: :fill)
      })
    })

    dim_text("↑↓ scroll   Esc close")
    if ui.is_pressed(:escape) { state.close() }
  })
}

fn report_dialog(edit state: App, report: Report) {
  ui.dialog("report", "Lots", width: :percent(95), height: :percent(90), () => {
    if report.lines.is_empty() { ui.text("There are no lots yet.") }
    ui.scroll_list("lots", report.lines.size, row => {
      line = report.lines[row]
      style = if line.is_highlighted { unbalanced_style } else { Style { bold: line.is_heading } }
      ui.row(() => {
        if not line.is_heading { ui.label("", width: :fixed(2)) }
        ui.text(line.text, style: style, width: :fill)
      })
    })

    // The list can only be scrolled once it has been drawn.
    if report.opens_at is some(line) {
      ui.scroll_to("lots", line)
      state.dialog = :report(Report { ..report, opens_at: none })
    }

    dim_text("↑↓ scroll   Esc close")
    if ui.is_pressed(:escape) { state.close() }
  })
}

fn dim_text(text: Str) { ui.text(text, style: Style { dim: true }) }
