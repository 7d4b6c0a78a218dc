// The screen, and its keys.
import idmap { Id }
import time
import extra/term_ui as ui
import extra/tui { Style }
import ./app { App }
import ./board_view
import ./book
import ./cohort { Cohort }
import ./dialog_view
import ./dialogs { MoveList, Picker }
import ./forms
import ./split_form { SplitForm }

// This runs again after every key, so it changes the state only inside a handler.
pub fn show(edit state: App, today: time.Date) {
  // No key but Enter changes the file. An input returns true only for that key.
  claim before book.Book.record(_, _, _) { ui.text_input returned true }
  claim before book.Book.undo(_, _) { ui.text_input returned true }

  // Losses fall due at midnight, when nobody is there to press a key.
  _ = ui.every("date", 10s)
  ui.with_size((columns, _) => {
    board(edit state, today, columns)
    keys(edit state)
    dialog_view.show(edit state, today, columns)
  })
}

fn keys(edit state: App) {
  cohort_keys(edit state)
  tank_keys(edit state)
  if ui.is_pressed(:char('t')) { state.open(:form(forms.add_tank())) }
  if ui.is_pressed(:char('/')) { state.open(:jump(Picker.new(state.book.ledger, state.rows))) }
  if ui.is_pressed(:char('a')) { state.open_history(none) }
  if ui.is_pressed(:char('o')) { state.open_report() }
  if ui.is_pressed(:char('u')) { state.ask_to_undo() }
  if ui.is_pressed(:char('q')) { ui.quit() }
}

fn board(edit state: App, today: time.Date, columns: Size) {
  board_view.summary(state.book.ledger, state.rows, today)
  if state.rows.is_empty() {
    ui.text("There are no tanks yet. Press t to add one.")
    ui.spacer()
  } else {
    widths = board_view.measure(state.book.ledger, state.rows, today, columns)
    board_view.heading(widths)
    selected = ui.list("board", state.rows.size, state.selected, index => {
      board_view.line(state.book.ledger, state.rows[index], today, widths)
    })

    if selected != state.selected { (state.selected, state.notice) = (selected, none) }
  }

  ui.separator()
  if state.selected_row() is some(row) {
    board_view.details(state.book.ledger, row, today)
    ui.separator()
  }

  if state.dialog is none { dialog_view.notice_text(state.notice) }
  ui.text(key_help, style: Style { dim: true })
}

const key_help = """
  l losses  c count  f found  w weigh  m move  s split  x ship  h history  o lots
  n new cohort  t add tank  r retire tank  / jump  a all entries  u undo  q quit
  """

// These act on the selected tank, or on the tank that holds the selected cohort.
fn tank_keys(edit state: App) {
  row = state.selected_row() else return
  tank = state.book.ledger.tanks.at(row.tank)
  if ui.is_pressed(:char('n')) { state.open(:form(forms.stock(tank))) }
  if ui.is_pressed(:char('r')) { state.ask_to_retire(row.tank) }
}

fn cohort_keys(edit state: App) {
  book = copy state.book
  cohorts = book.ledger.cohorts
  if cohort_for_key(edit state, 'm') is some(id) {
    state.open(:move(MoveList.new(book.ledger, state.rows, id)))
  }

  if cohort_for_key(edit state, 's') is some(id) {
    home = book.ledger.placements.owner_of(id) else panic("a cohort on the board is in a tank")
    state.open(:split(SplitForm.new(cohorts.at(id), book.ledger.tanks.at(home).label)))
  }

  if cohort_for_key(edit state, 'h') is some(id) { state.open_history(id) }
  if cohort_for_key(edit state, 'l') is some(id) { state.open(:form(forms.lose(cohorts.at(id)))) }
  if cohort_for_key(edit state, 'c') is some(id) { state.open(:form(forms.count(cohorts.at(id)))) }
  if cohort_for_key(edit state, 'w') is some(id) { state.open(:form(forms.weigh(cohorts.at(id)))) }
  if cohort_for_key(edit state, 'x') is some(id) { state.open(:form(forms.ship(cohorts.at(id)))) }
  if cohort_for_key(edit state, 'f') is some(id) {
    state.open(:form(forms.add_found(cohorts.at(id))))
  }
}

// Returns the selected cohort when this key is pressed, or says that there's none.
fn cohort_for_key(edit state: App, key: Char) -> Id<Cohort>? {
  if not ui.is_pressed(:char(key)) { return none }
  if state.selected_row() is some(row) and row.cohort is some(id) { return id }
  state.notice = :problem("Select a cohort first.")
  none
}
