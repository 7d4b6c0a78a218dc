// The state of the interface, and what the technician can do to it.
import idmap { Id }
import io
import time
import unicode
import ./board { Row, Subject }
import ./book { Book }
import ./cohort { Cohort }
import ./dialogs { Dialog, History, Question, Report }
import ./entries { Action, Entry }
import ./lots
import ./refusal { Refusal }
import ./report
import ./setback { Setback }
import ./tank { Tank }

// What came of the last thing that the technician did.
pub type Notice = done(Text) | problem(Text)

// The book is frozen, because the whole App is copied for each key.
pub type App {
  path: Path,
  pub readonly book: Frozen<Book>,
  pub readonly rows: List<Row>,
  pub selected: Size = 0,
  pub dialog: Dialog? = none,
  pub notice: Notice? = none,
}
  // The board is never out of step with the book.
  claim every row: Row { @rows.has(row) == row.belongs_in(@book.ledger) }

pub fn App.new(path: Path, take loaded: Book) -> App {
  App { path, rows: board.rows(loaded.ledger), book: Frozen.of(loaded) }
}

pub fn App.selected_row(self) -> Row? { @rows.get(@selected) }

fn App.select(edit self, wanted: Subject) {
  if @rows.find_where(row => row.subject(@book.ledger) == wanted) is some(index) {
    @selected = index
  }
}

pub fn App.open(edit self, take dialog: Dialog) { (@dialog, @notice) = (dialog, none) }

pub fn App.close(edit self) { (@dialog, @notice) = (none, none) }

// Stores the open dialog with what has been typed in it.
pub fn App.keep_edits(edit self, take dialog: Dialog) {
  if edit dialog is :split(form) { form.keep_a_blank_row() }
  @dialog = dialog
}

// With no cohort, this shows every entry, including those about closed cohorts and retired tanks.
pub fn App.open_history(edit self, cohort: Id<Cohort>?) {
  var title = "Every entry"
  var shown: List<Size> = List.filled_by(@book.entries.size, index => index)
  if cohort is some(id) {
    label = @book.ledger.cohorts.at(id).label
    title = "History of {label}"
    shown.retain(index => @book.entries[index].action.involves(label))
  }

  @open(:history(History { title, shown: Frozen.of(shown) }))
}

pub fn App.open_report(edit self) {
  selected_lot = @selected_row()?.cohort.map(cohort => @book.ledger.lot_of(cohort))
  var lines = List<report.Line>(), opens_at: Size? = none
  for lot in lots.all(@book.ledger) {
    if lot.id == selected_lot { opens_at = lines.size }
    lines.append(report.lines(lot))
  }

  @open(:report(Report { lines: Frozen.of(lines), opens_at }))
}

pub fn App.ask_to_retire(edit self, tank: Id<Tank>) {
  label = @book.ledger.tanks.at(tank).label
  if @book.ledger.placements.members_of(tank).is_empty() {
    @open(:question(:retire(label), ""))
  } else {
    @turn_down(:ruled_out(Refusal.not_empty(label).message()))
  }
}

pub fn App.ask_to_undo(edit self) {
  if @book.entries.last() is some(last) {
    @open(:question(:undo(last), ""))
  } else {
    @turn_down(:ruled_out("There's nothing to undo."))
  }
}

// Does what Enter does in the open dialog. Returns the name of a field that needs correcting.
pub fn App.submit(edit self, today: time.Date) -> Text? {
  @carry_out(try @dialog, today) catch bad {
    @turn_down(bad.setback)
    return bad.field
  }

  none
}

fn App.carry_out(edit self, dialog: Dialog, today: time.Date) {
  match dialog {
    :form(form) => @record(form.action(), today)
    :split(form) => @record(form.action(), today)
    :move(list) => if list.action() is some(move) {
      @record(move, today)
    } else {
      @turn_down(:no_match)
    }
    :jump(picker) => if picker.chosen() is some(row) {
      @selected = row
      @close()
    }
    :question(question, answer) => @answer(question, answer, today)
    :history(_) | :report(_) => {}
  }
}

// The answer is a whole word, since any one key might be part of something that was typed blind.
fn App.answer(edit self, question: Question, answer: Str, today: time.Date) {
  if not unicode.trim(answer).equals_no_case_ascii("yes") {
    @dialog = :question(question, "")
    return @turn_down(:slip("Nothing has changed. Type yes to go ahead."))
  }

  match question {
    :undo(last) => @undo(last)
    :retire(tank) => @record(:retire(tank), today)
  }
}

// If the action is refused or can't be saved, its dialog stays open for another try.
fn App.record(edit self, action: Action, today: time.Date) {
  // The technician is told that it's done exactly when this entry has been saved.
  claim (@notice is some(:done(_)))
    == any book.Book.record(_, _, entry) returned _ { entry == Entry { date: today, action } }

  next = @book.record(@path, Entry { date: today, action }) catch e {
    return match e {
      Refusal(reason) => @turn_down(:ruled_out(reason.message()))
      io.Error(error) => @turn_down(:unsaved("{error}"))
      book.Outdated(_) => @turn_down(:outdated)
    }
  }

  @show_book(next)
  if action is :add_tank(tank) { @select(:tank(tank.label)) }
  if action is :stock(batch) { @select(:cohort(batch.label)) }
  @notice = :done(action.describe())
}

fn App.undo(edit self, last: Entry) {
  claim (@notice is some(:done(_))) == (book.Book.undo returned _)

  next = @book.undo(@path) catch e {
    return match e {
      io.Error(error) => @turn_down(:unsaved("{error}"))
      book.Outdated(_) => @turn_down(:outdated)
    }
  }

  @show_book(next)
  @notice = :done("Undone: {last.action.describe()}")
}

// Every change that isn't made ends here, and nothing else reloads the board.
fn App.turn_down(edit self, setback: Setback) {
  claim setback is :no_match or @notice is some(:problem(_))

  needs_reload = match setback {
    :slip(_) | :unsaved(_) => false
    // These may no longer hold, if another terminal has changed the file.
    :ruled_out(_) | :no_match => @is_outdated()
    :outdated => true
  }

  if needs_reload { return @reload() }
  if setback.message() is some(message) { @notice = :problem(message) }
}

// If there's no file to read, the board is all that there is to go by.
fn App.is_outdated(self) -> Bool {
  @book.is_outdated(@path) catch _ { false }
}

// The change isn't tried again, since it may be the very one that the file has gained.
fn App.reload(edit self) {
  current = book.load(@path) catch e {
    reason = match e {
      book.BadLine(line) => line.message()
      io.Error(error) => "{error}"
    }

    @notice = :problem("The file has changed, and can't be read: {reason}")
    return
  }

  last = if current.entries.last() is some(entry) { entry.action.describe() } else { "none" }
  @show_book(current)
  @notice = :problem("Not done, as the file had changed. It's now reloaded. Last entry: {last}")
}

// The selection follows its tank or cohort, and a cohort that's gone leaves it on its tank. If
// that's gone too, it stays where it was on the board.
fn App.show_book(edit self, take next: Book) {
  before = @selected_row().map(row => row.subject(@book.ledger))
  home = @selected_row().map(row => Row { tank: row.tank }.subject(@book.ledger))
  @rows = board.rows(next.ledger)
  @book = Frozen.of(next)
  @dialog = none
  @selected = min(@selected, max(@rows.size - 1, 0))
  if home is some(tank) { @select(tank) }
  if before is some(subject) { @select(subject) }
}
