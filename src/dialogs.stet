// The dialogs that open over the board.
import idmap { Id }
import time
import extra/term_ui as ui
import extra/tui { Style }
import ./app { App, Notice, Picker }
import ./cohort { Cohort }
import ./entries { Move }
import ./forms { Form }
import ./search

pub fn show(edit state: App, today: time.Date) {
  match state.dialog else return {
    :form(form) => form_dialog(edit state, form, today)
    :move(cohort, picker) => move_dialog(edit state, cohort, picker, today)
  }
}

pub fn notice_text(notice: Notice?) {
  match notice else return {
    :done(text) => ui.text(text, style: Style { color: :green })
    :problem(text) => ui.text(text, style: Style { color: :red, bold: true })
  }
}

fn form_dialog(edit state: App, form: Form, today: time.Date) {
  var edited = form
  ui.dialog("form", form.title, width: :fixed(72), () => {
    is_submitted = form_fields(edit edited)
    state.dialog = :form(edited)
    notice_text(state.notice)
    hint("Enter record   Tab next field   Esc cancel")
    if is_submitted { submit(edit state, edited, today) }
    if ui.is_pressed(:escape) { state.close() }
  })
}

// Returns true when Enter is pressed in any field.
fn form_fields(edit form: Form) -> Bool {
  var is_submitted = false
  for index, edit field in form.fields {
    ui.row(gap: 1, () => {
      ui.label(field.title, width: :fixed(22))
      if ui.text_input("field {index}", edit field.typed, placeholder: field.hint) {
        is_submitted = true
      }
    })
  }

  is_submitted
}

fn submit(edit state: App, form: Form, today: time.Date) {
  action = form.action() catch bad {
    state.notice = :problem(bad.message)
    return ui.focus("field {bad.field}")
  }

  state.record(action, today)
}

fn move_dialog(edit state: App, id: Id<Cohort>, picker: Picker, today: time.Date) {
  book = copy state.book
  cohort = book.ledger.cohorts.at(id)
  home = book.ledger.placements.owner_of(id)
  others = state.rows.filter(row => row.cohort is none and row.tank != home).map(row => row.tank)
  labels: List<Text> = others.map(tank => Text(book.ledger.tanks.at(tank).label))

  var edited = picker
  ui.dialog("move", "Move {cohort.label} to", width: :fixed(72), () => {
    chosen = pick(edit edited, labels, index => {
      tank = book.ledger.tanks.at(others[index])
      after = book.ledger.biomass(others[index]) + cohort.biomass()
      verdict = if tank.is_over_limit(after) { "no room: " } else { "" }
      "{verdict}would be {tank.density(after)} / {tank.limit} g/L"
    })

    state.dialog = :move(id, edited)
    notice_text(state.notice)
    hint("Enter move   ↑↓ choose   Esc cancel")
    if chosen is some(index) {
      state.record(
        :move(Move { cohort: cohort.label, to: book.ledger.tanks.at(others[index]).label }),
        today,
      )
    }

    if ui.is_pressed(:escape) { state.close() }
  })
}

// Draws an input above the labels that match it, and returns a label's position at Enter.
fn pick(edit picker: Picker, labels: [Text], detail: fn(Size) -> Text) -> Size? {
  is_submitted = ui.text_input("search", edit picker.typed, placeholder: "type part of a label")
  if ui.has_changed("search", picker.typed) { picker.selected = 0 }
  found = search.matches(labels, picker.typed)
  ui.separator()
  if found.is_empty() {
    hint("Nothing matches.")
    return none
  }

  picker.selected = ui.list(
    "matches",
    found.size,
    picker.selected,
    takes_focus: false,
    height: :fixed(8),
    row => {
      index = found[row]
      ui.row(gap: 1, () => {
        ui.label(labels[index], width: :fill)
        ui.label(detail(index))
      })
    },
  )
  if is_submitted { found[picker.selected] } else { none }
}

fn hint(text: Str) { ui.text(text, style: Style { dim: true }) }
