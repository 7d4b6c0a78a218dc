// The state of the interface, and what the technician can do to it.
import idmap { Id }
import ./entries { Action }
import ./forms { Form }
import ./ledger { Ledger, Tank }
import ./units { label_order }

// A row of the board.
pub type Row = tank(Id<Tank>)

pub type Dialog = form(Form)

// What came of the last thing that the technician did.
pub type Notice = done(Text) | problem(Text)

pub type App {
  pub readonly ledger: Ledger = Ledger.new(),
  pub readonly rows: List<Row> = [],
  pub selected: Size = 0,
  pub dialog: Dialog? = none,
  pub notice: Notice? = none,
}

pub fn App.new() -> App { App {} }

pub fn App.open(edit self, take dialog: Dialog) { (@dialog, @notice) = (dialog, none) }

pub fn App.close(edit self) { (@dialog, @notice) = (none, none) }

// If the action is refused, its dialog stays open to be corrected.
pub fn App.record(edit self, action: Action) {
  action.apply(edit @ledger) catch refusal {
    @notice = :problem(refusal.message())
    return
  }

  @rows = board_rows(@ledger)
  (@dialog, @notice) = (none, :done(action.describe()))
}

fn board_rows(state: Ledger) -> List<Row> {
  tanks = state.tanks.by_id.ids().sorted_by(id => label_order(state.tanks.at(id).label))
  tanks.map(id => Row.tank(id))
}
