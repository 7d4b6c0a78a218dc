// The board of tanks, and its keys.
import time
import extra/term_ui as ui
import extra/tui { Style }
import ./app { App, Row }
import ./dialogs
import ./forms
import ./ledger { Ledger }

// This runs again after every key, so it changes the state only inside a handler.
pub fn show(edit state: App, today: time.Date) {
  if state.rows.is_empty() {
    ui.text("There are no tanks yet. Press t to add one.")
    ui.spacer()
  } else {
    state.selected = ui.list("board", state.rows.size, state.selected, i => {
      board_row(state.book.ledger, state.rows[i])
    })
  }

  if state.dialog is none { dialogs.notice_text(state.notice) }
  ui.key_help()

  if ui.is_pressed(:char('t'), help: "add tank") { state.open(:form(forms.add_tank())) }
  if ui.is_pressed(:char('q'), help: "quit") { ui.quit() }
  dialogs.show(edit state, today)
}

fn board_row(state: Ledger, row: Row) {
  match row {
    :tank(id) => ui.label(state.tanks.at(id).label, style: Style { bold: true })
  }
}
