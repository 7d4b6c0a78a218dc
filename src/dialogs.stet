// The dialogs that open over the board.
import idmap { Id }
import time
import unicode
import extra/term_ui as ui
import extra/tui { Style }
import ./app { App, History, Notice, Picker, Question, Report }
import ./board_view { unbalanced_style }
import ./cohort { Cohort }
import ./entries { Move }
import ./field { BadField, Field }
import ./forms { Form }
import ./search
import ./split_form { ChildRow, SplitForm }

const dialog_width = 72
const border_width = 4  // This is both sides, with their padding.
const field_title_width = 23

pub fn show(edit state: App, today: time.Date, columns: Size) {
  room = max(min(columns, dialog_width) - border_width, 0)
  match state.dialog else return {
    :form(form) => form_dialog(edit state, form, today, room)
    :split(form) => split_dialog(edit state, form, today, room)
    :move(cohort, picker) => move_dialog(edit state, cohort, picker, today, room)
    :jump(picker) => jump_dialog(edit state, picker)
    :question(question, answer) => question_dialog(edit state, question, answer, today)
    :history(history) => history_dialog(edit state, history)
    :report(report) => report_dialog(edit state, report)
  }
}

pub fn notice_text(notice: Notice?) {
  match notice else return {
    :done(text) => ui.text(text, style: Style { color: :green })
    :problem(text) => ui.text(text, style: Style { color: :red, bold: true })
  }
}

fn form_dialog(edit state: App, form: Form, today: time.Date, room: Size) {
  var edited = form
  ui.dialog("form", unicode.truncate(form.title, room), width: :fixed(dialog_width), () => {
    is_submitted = form_fields(edit edited, room)
    state.dialog = :form(edited)
    notice_text(state.notice)
    dim_text("Enter record   Tab next field   Esc cancel")
    if is_submitted {
      state.record(edited.action(), today) catch bad { point_out(edit state, bad) }
    }

    if ui.is_pressed(:escape) { state.close() }
  })
}

fn split_dialog(edit state: App, form: SplitForm, today: time.Date, room: Size) {
  // In a narrow window it's the label that's shortened, and not the figure.
  title_end = ", which has {form.parent.on_hand().with_commas()} fish"
  title = unicode.truncate("Split {form.parent.label}", room - title_end.size) + title_end
  var edited = form
  ui.dialog("form", title, width: :fixed(dialog_width), () => {
    is_submitted = split_fields(edit edited, room)
    edited.keep_a_blank_row()
    state.dialog = :split(edited)
    notice_text(state.notice)
    dim_text("Enter record   Tab next field   Esc cancel")
    if is_submitted {
      state.record(edited.action(), today) catch bad { point_out(edit state, bad) }
    }

    if ui.is_pressed(:escape) { state.close() }
  })
}

// This and the next four return true when Enter is pressed in a field.
fn form_fields(edit form: Form, room: Size) -> Bool {
  // If a hint wouldn't fit beside its title, each input goes below its title, at the full width.
  beside = room - field_title_width - 1
  is_stacked = form.fields.any(field => unicode.display_width(field.hint) > beside)
  var is_submitted = false
  for edit field in form.fields {
    if titled_input(edit field, is_stacked) { is_submitted = true }
  }

  is_submitted
}

// The largest weight fits in its column, with the cursor after it.
const grams_width: ui.Length = :fixed(11)

// A table with a row for each child.
fn split_fields(edit form: SplitForm, room: Size) -> Bool {
  var is_submitted = false
  weight_hint = form.weight_hint()
  ui.row(gap: 1, () => {
    first = form.rows[0]
    column_title(first.label)
    column_title(first.fish)
    column_title(first.grams, grams_width)
    column_title(first.tank)
  })

  // The children scroll, so that the total and any refusal stay in view.
  ui.scroll("children", takes_focus: false, height: :at_most(10), () => {
    for edit row in form.rows {
      if child_inputs(edit row, weight_hint) { is_submitted = true }
    }
  })

  ui.separator()
  leaving = form.leaving()
  staying = form.parent.on_hand() - leaving
  rest = if staying < 0 {
    "which is {(-staying).with_commas()} too many"
  } else {
    "and {staying.with_commas()} stay in {unicode.truncate(form.parent.label, room - 1)}"
  }

  ui.text("{leaving.with_commas()} leave, {rest}.")
  titled_input(edit form.rest_grams, hint: weight_hint) or is_submitted
}

fn child_inputs(edit row: ChildRow, weight_hint: Str) -> Bool {
  var is_submitted = false
  ui.row(gap: 1, () => {
    if input(edit row.label) { is_submitted = true }
    if input(edit row.fish) { is_submitted = true }
    if input(edit row.grams, grams_width, hint: weight_hint) { is_submitted = true }
    if input(edit row.tank) { is_submitted = true }
  })

  is_submitted
}

fn titled_input(edit field: Field, is_stacked: Bool = false, hint: Str? = none) -> Bool {
  if is_stacked { ui.label(field.title) }
  var is_submitted = false
  ui.row(gap: 1, () => {
    if is_stacked {
      ui.label("", width: :fixed(1))
    } else {
      ui.label(field.title, width: :fixed(field_title_width))
    }

    is_submitted = input(edit field, hint: hint)
  })

  is_submitted
}

// `hint` takes the place of the field's own. An input would cut one that's too long with no sign of
// it, so that's shortened here.
fn input(edit field: Field, width: ui.Length = :fill, hint: Str? = none) -> Bool {
  var is_submitted = false
  ui.with_size(width, :fixed(1), (columns, _) => {
    placeholder = unicode.truncate(hint else field.hint, columns)
    is_submitted = ui.text_input(field.name(), edit field.typed, placeholder: placeholder)
  })

  is_submitted
}

fn column_title(field: Field, width: ui.Length = :fill) {
  ui.label(field.title, style: Style { bold: true }, width: width)
}

fn point_out(edit state: App, bad: BadField) {
  state.turn_down(bad.setback)
  ui.focus(bad.field)
}

fn move_dialog(edit state: App, id: Id<Cohort>, picker: Picker, today: time.Date, room: Size) {
  book = copy state.book
  cohort = book.ledger.cohorts.at(id)
  home = book.ledger.placements.owner_of(id)

  // Its own tank is listed too, last, or typing T1 there would choose T10.
  tanks = state.rows.filter(row => row.cohort is none).sorted_by(row => row.tank == home)
  labels = tanks.map(row => row.label(book.ledger))

  var edited = picker
  ui.dialog("move", "Move {cohort.label} to", width: :fixed(dialog_width), () => {
    chosen = pick(edit edited, labels, index => {
      if tanks[index].tank == home { return ui.label("already here") }
      tank = book.ledger.tanks.at(tanks[index].tank)
      after = book.ledger.biomass(tanks[index].tank) + cohort.biomass()
      verdict = if tank.is_over_limit(after) { "no room: " } else { "" }

      // This wraps if it has to, and always leaves room for the start of the tank's label.
      ui.text(
        "{verdict}would be {tank.density(after)} / {tank.limit} g/L",
        width: :at_most(max(room - 7, 0)),
      )
    })

    state.dialog = :move(id, edited)
    notice_text(state.notice)
    dim_text("Enter move   ↑↓ choose   Esc cancel")
    if chosen is :no_match { state.turn_down(:no_match) }
    if chosen is :label(index) {
      state.record(
        :move(Move { cohort: cohort.label, to: book.ledger.tanks.at(tanks[index].tank).label }),
        today,
      )
    }

    if ui.is_pressed(:escape) { state.close() }
  })
}

fn jump_dialog(edit state: App, picker: Picker) {
  book = copy state.book
  rows = copy state.rows
  var edited = picker
  ui.dialog("jump", "Jump to a tank or cohort", width: :fixed(dialog_width), () => {
    chosen = pick(edit edited, rows.map(row => row.label(book.ledger)), index => {
      row = rows[index]
      tank = book.ledger.tanks.at(row.tank)
      ui.label(if row.cohort is none { "tank" } else { "cohort in {tank.label}" })
    })

    state.dialog = :jump(edited)
    dim_text("Enter jump   ↑↓ choose   Esc cancel")
    if chosen is :label(index) { state.selected = index }
    if chosen is :label(_) or ui.is_pressed(:escape) { state.close() }
  })
}

// Enter chooses a label, by its position, or finds that none matches.
type Choice = not_yet | label(Size) | no_match

// Draws an input above the labels that match it.
fn pick(edit picker: Picker, labels: [Text], draw_detail: fn(Size)) -> Choice {
  is_submitted = ui.text_input("search", edit picker.typed, placeholder: "type part of a label")
  if ui.has_changed("search", picker.typed) { picker.selected = 0 }
  found = search.matches(labels, picker.typed)
  ui.separator()
  if found.is_empty() {
    dim_text("Nothing matches.")
    return if is_submitted { :no_match } else { :not_yet }
  }

  picker.selected = ui.list(
    "matches",
    found.size,
    picker.selected,
    takes_focus: false,
    height: :fixed(8),
    row => {
      index = found[row]
      ui.row(gap: 1, () => {
        ui.label(labels[index], width: :fill)
        draw_detail(index)
      })
    },
  )
  if is_submitted { :label(found[picker.selected]) } else { :not_yet }
}

// The answer is a whole word, since any one key might be part of something that was typed blind.
fn question_dialog(edit state: App, question: Question, answer: Str, today: time.Date) {
  (title, subject, verb) = match question {
    :undo(last) => ("Remove the last entry?", "{last.date}  {last.action.describe()}", "remove")
    :retire(tank) => ("Retire this tank?", Text(tank), "retire")
  }

  var edited = Text(answer)
  ui.dialog("question", title, width: :fixed(dialog_width), () => {
    // A long entry scrolls, so that its start and the answer are both in view.
    ui.scroll("subject", takes_focus: false, height: :at_most(10), () => ui.text(subject))
    is_submitted = ui.text_input("answer", edit edited, placeholder: "type yes to {verb} it")
    state.dialog = :question(question, edited)
    notice_text(state.notice)
    dim_text("Enter answer   Esc keep it")
    if is_submitted { submit_answer(edit state, question, edited, today) }
    if ui.is_pressed(:escape) { state.close() }
  })
}

fn submit_answer(edit state: App, question: Question, answer: Str, today: time.Date) {
  if not unicode.trim(answer).equals_no_case_ascii("yes") {
    state.dialog = :question(question, "")
    return state.turn_down(:slip("Nothing has changed. Type yes to go ahead."))
  }

  match question {
    :undo(last) => state.undo(last)
    :retire(tank) => state.record(:retire(tank), today)
  }
}

fn history_dialog(edit state: App, history: History) {
  ui.dialog("history", history.title, width: :percent(95), height: :percent(90), () => {
    ui.scroll_list("entries", history.shown.size, follows_end: true, row => {
      entry = state.book.entries[history.shown[row]]
      ui.row(gap: 2, () => {
        ui.label("{entry.date}", style: Style { dim: true }, width: :fixed(10))
        ui.text(entry.action.describe(), width: :fill)
      })
    })

    dim_text("↑↓ scroll   Esc close")
    if ui.is_pressed(:escape) { state.close() }
  })
}

fn report_dialog(edit state: App, report: Report) {
  ui.dialog("report", "Lots", width: :percent(95), height: :percent(90), () => {
    if report.lines.is_empty() { ui.text("There are no lots yet.") }
    ui.scroll_list("lots", report.lines.size, row => {
      line = report.lines[row]
      style = if line.is_highlighted { unbalanced_style } else { Style { bold: line.is_heading } }
      ui.row(() => {
        if not line.is_heading { ui.label("", width: :fixed(2)) }
        ui.text(line.text, style: style, width: :fill)
      })
    })

    // The list can only be scrolled once it has been drawn.
    if report.opens_at is some(line) {
      ui.scroll_to("lots", line)
      state.dialog = :report(Report { ..report, opens_at: none })
    }

    dim_text("↑↓ scroll   Esc close")
    if ui.is_pressed(:escape) { state.close() }
  })
}

fn dim_text(text: Str) { ui.text(text, style: Style { dim: true }) }
