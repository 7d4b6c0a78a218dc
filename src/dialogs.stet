// The dialogs that open over the board.
import time
import extra/term_ui as ui
import extra/tui { Style }
import ./app { App, Notice }
import ./forms { Form }

pub fn show(edit state: App, today: time.Date) {
  match state.dialog else return {
    :form(form) => form_dialog(edit state, form, today)
  }
}

pub fn notice_text(notice: Notice?) {
  match notice else return {
    :done(text) => ui.text(text, style: Style { color: :green })
    :problem(text) => ui.text(text, style: Style { color: :red, bold: true })
  }
}

fn form_dialog(edit state: App, form: Form, today: time.Date) {
  var edited = form
  ui.dialog("form", form.title, width: :fixed(72), () => {
    is_submitted = form_fields(edit edited)
    state.dialog = :form(edited)
    notice_text(state.notice)
    hint("Enter record   Tab next field   Esc cancel")
    if is_submitted { submit(edit state, edited, today) }
    if ui.is_pressed(:escape) { state.close() }
  })
}

// Returns true when Enter is pressed in any field.
fn form_fields(edit form: Form) -> Bool {
  var is_submitted = false
  for index, edit field in form.fields {
    ui.row(gap: 1, () => {
      ui.label(field.title, width: :fixed(22))
      if ui.text_input("field {index}", edit field.typed, placeholder: field.hint) {
        is_submitted = true
      }
    })
  }

  is_submitted
}

fn submit(edit state: App, form: Form, today: time.Date) {
  action = form.action() catch bad {
    state.notice = :problem(bad.message)
    return ui.focus("field {bad.field}")
  }

  state.record(action, today)
}

fn hint(text: Str) { ui.text(text, style: Style { dim: true }) }
