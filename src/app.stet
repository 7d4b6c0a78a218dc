// The state of the interface, and what the technician can do to it.
import idmap { Id }
import io
import time
import ./book { Book }
import ./entries { Action, Entry }
import ./forms { Form }
import ./ledger { Ledger, Refusal, Tank }
import ./units { label_order }

// A row of the board.
pub type Row = tank(Id<Tank>)

pub type Dialog = form(Form)

// What came of the last thing that the technician did.
pub type Notice = done(Text) | problem(Text)

// The book is frozen, because the whole App is copied for each key.
pub type App {
  path: Path,
  pub readonly book: Frozen<Book>,
  pub readonly rows: List<Row>,
  pub selected: Size = 0,
  pub dialog: Dialog? = none,
  pub notice: Notice? = none,
}

pub fn App.new(path: Path, take loaded: Book) -> App {
  App { path, rows: board_rows(loaded.ledger), book: Frozen.of(loaded) }
}

pub fn App.open(edit self, take dialog: Dialog) { (@dialog, @notice) = (dialog, none) }

pub fn App.close(edit self) { (@dialog, @notice) = (none, none) }

// If the action is refused or can't be saved, its dialog stays open for another try.
pub fn App.record(edit self, action: Action, today: time.Date) {
  next = @book.record(@path, Entry { date: today, action }) catch e {
    return match e {
      Refusal(refusal) => @notice = :problem(refusal.message())
      io.Error(error) => @notice = :problem("Saving failed, so this may not be on file: {error}")
      book.Outdated(_) => @reload()
    }
  }

  @show_book(next)
  @notice = :done(action.describe())
}

// The change isn't tried again, since it may be the very one that the file has gained.
fn App.reload(edit self) {
  current = book.load(@path) catch e {
    reason = match e {
      book.BadLine(line) => line.message()
      io.Error(error) => "{error}"
    }

    @notice = :problem("The file has changed, and can't be read: {reason}")
    return
  }

  last = if current.entries.last() is some(entry) { entry.action.describe() } else { "none" }
  @show_book(current)
  @notice = :problem("Not done, as the file had changed. It's now reloaded. Last entry: {last}")
}

fn App.show_book(edit self, take next: Book) {
  @rows = board_rows(next.ledger)
  @book = Frozen.of(next)
  @dialog = none
}

fn board_rows(state: Ledger) -> List<Row> {
  tanks = state.tanks.by_id.ids().sorted_by(id => label_order(state.tanks.at(id).label))
  tanks.map(id => Row.tank(id))
}
