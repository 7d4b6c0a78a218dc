// What each dialog holds. dialog_view.stet draws them, and `App.submit` says what Enter does. A
// dialog closes whenever the book changes, so what's worked out as it opens stays true.
import idmap { Id }
import ./board { Row }
import ./cohort { Cohort }
import ./entries { Action, Entry, Move }
import ./forms { Form }
import ./ledger { Ledger }
import ./report
import ./search
import ./split_form { SplitForm }
import ./tank { Tank }
import ./units { Label }

pub type Dialog =
  | form(Form)
  | split(SplitForm)
  | move(MoveList)
  | jump(Picker)
  | question(Question, answer: Text)
  | history(History)
  | report(Report)

// A change that's only made once the technician has typed yes.
pub type Question = undo(Entry) | retire(Label)

// `shown` has positions in the book's entries.
pub data History { title: Text, shown: Frozen<List<Size>> }

// `opens_at` is a line to scroll to, and is none once that has been done.
pub data Report { lines: Frozen<List<report.Line>>, opens_at: Size? }

// A list that's narrowed by typing. `selected` is a position among the matches.
pub data Picker { labels: Frozen<List<Text>>, typed: Text = "", selected: Size = 0 }

pub fn Picker.new(state: Ledger, rows: [Row]) -> Picker {
  Picker { labels: Frozen.of(rows.map(row => row.label(state))) }
}

// Returns positions among the labels, with the best match first.
pub fn Picker.matches(self) -> List<Size> { search.matches(@labels, @typed) }

// Returns the selected label's position, or none if nothing matches.
pub fn Picker.chosen(self) -> Size? { @matches().get(@selected) }

// What a tank's density would be with the cohort in it.
pub type Preview = already_here | fits(density: i128) | no_room(density: i128)

// `tanks` is in the order of the picker's labels.
pub data MoveList { cohort: Label, tanks: Frozen<List<(Tank, Preview)>>, picker: Picker }

pub fn MoveList.new(state: Ledger, board_rows: [Row], cohort: Id<Cohort>) -> MoveList {
  // Its own tank is listed too, last, or typing T1 there would choose T10.
  home = state.placements.owner_of(cohort)
  rows = board_rows.filter(row => row.cohort is none).sorted_by(row => row.tank == home)
  MoveList {
    cohort: state.cohorts.at(cohort).label,
    tanks: Frozen.of(rows.map(row => (state.tanks.at(row.tank), preview(state, cohort, row.tank)))),
    picker: Picker.new(state, rows),
  }
}

fn preview(state: Ledger, cohort: Id<Cohort>, to: Id<Tank>) -> Preview {
  if state.placements.owner_of(cohort) == to { return :already_here }
  tank = state.tanks.at(to)
  after = state.biomass(to) + state.cohorts.at(cohort).biomass()
  if tank.is_over_limit(after) { :no_room(tank.density(after)) } else { :fits(tank.density(after)) }
}

// Returns none if no tank matches.
pub fn MoveList.action(self) -> Action? {
  (tank, _) = @tanks[try @picker.chosen()]
  :move(Move { cohort: @cohort, to: tank.label })
}
