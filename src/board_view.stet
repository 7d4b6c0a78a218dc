// How the board's rows are drawn. Whatever a color says is also said in words.
import idmap { Id }
import time
import unicode
import extra/term_ui as ui
import extra/tui { Style }
import ./board { Row }
import ./cohort { Cohort }
import ./ledger { Ledger }
import ./tank { Tank }
import ./units { Milligrams, grams_text, kilograms_text }

// A row's label, its three figures and its status, and how wide each of those columns is.
type Cells = [Text; 5]
pub type Widths = [Int; 5]

const gap = "  "
const least_label_width = 16
const gauge_cells = 10
pub const unbalanced_style = Style { color: :yellow, bold: true }
const over_limit_style = Style { color: :red, bold: true }

// Counts what needs attention, since it may be scrolled out of sight.
pub fn summary(state: Ledger, rows: [Row], today: time.Date) {
  cohorts = rows.filter_map(row => row.cohort)
  due = cohorts.count(id => not state.has_losses_on(id, today))
  unbalanced = cohorts.count(id => not state.cohorts.at(id).balances())
  over = rows.count(row => row.cohort is none and is_over_limit(state, row.tank))
  ui.row(gap: 3, () => {
    ui.label("Tank ledger, {today}", style: Style { color: :cyan, bold: true }, width: :fill)
    if due > 0 { ui.label("{due} due") }
    if unbalanced > 0 { ui.label("{unbalanced} unbalanced", style: unbalanced_style) }
    if over > 0 { ui.label("{over} over limit", style: over_limit_style) }
  })
}

fn titles() -> Cells { ["Tank / cohort", "Fish", "Biomass, kg", "Density", ""] }

// Each column is as wide as its widest cell. If that's too much, only the labels are shortened.
pub fn measure(state: Ledger, rows: [Row], today: time.Date, columns: Size) -> Widths {
  var widths: Widths = [0; 5]
  for cells in rows.map(row => cells_of(state, row, today)) + [titles()] {
    for at, cell in cells { widths[at] = max(widths[at], unicode.display_width(cell)) }
  }

  scroll_bar = 1
  room = columns - scroll_bar - widths[1..].sum(width => gap.size + width)
  widths[0] = min(widths[0], max(room, least_label_width))
  widths
}

pub fn heading(widths: Widths) { draw(titles(), Style { dim: true }, widths) }

pub fn line(state: Ledger, row: Row, today: time.Date, widths: Widths) {
  // A cohort is highlighted exactly when its counts disagree, and a tank when it's over its limit.
  claim draw.calls.size == 1
  claim before draw(_, style, _) {
    if row.cohort is some(id) {
      state.cohorts.get(id) is some(cohort)
        and (style == unbalanced_style) == (cohort.counted != cohort.live)
    } else {
      (style == over_limit_style) == not state.has_room_for(row.tank, state.load(row.tank))
    }
  }

  style = if row.cohort is some(id) {
    if state.cohorts.at(id).balances() { Style {} } else { unbalanced_style }
  } else if is_over_limit(state, row.tank) {
    over_limit_style
  } else {
    Style { bold: true }
  }

  draw(cells_of(state, row, today), style, widths)
}

fn is_over_limit(state: Ledger, tank: Id<Tank>) -> Bool {
  state.tanks.at(tank).is_over_limit(state.biomass(tank))
}

fn cells_of(state: Ledger, row: Row, today: time.Date) -> Cells {
  if row.cohort is some(id) { cohort_cells(state, id, today) } else { tank_cells(state, row.tank) }
}

fn tank_cells(state: Ledger, id: Id<Tank>) -> Cells {
  tank = state.tanks.at(id)
  biomass = state.biomass(id)
  fish = state.placements.members_of(id).sum(cohort => Int(state.cohorts.at(cohort).live))
  [
    tank.label,
    fish.with_commas(),
    "{kilograms_text(biomass)} / {kilograms_text(tank.capacity())}",
    "{tank.density(biomass)} / {tank.limit} g/L",
    if tank.is_over_limit(biomass) { "! OVER LIMIT" } else { gauge(biomass, tank.capacity()) },
  ]
}

fn gauge(biomass: Milligrams, capacity: Milligrams) -> Text {
  require 0 <= biomass <= capacity and capacity > 0

  filled = Int(biomass * gauge_cells / capacity)
  "█".repeat(filled) + "░".repeat(gauge_cells - filled)
}

fn cohort_cells(state: Ledger, id: Id<Cohort>, today: time.Date) -> Cells {
  cohort = state.cohorts.at(id)
  [
    "  {cohort.label}",
    cohort.live.with_commas(),
    kilograms_text(cohort.biomass()),
    "{grams_text(cohort.weight)} g each",
    cohort_status(cohort, state.has_losses_on(id, today)),
  ]
}

fn cohort_status(cohort: Cohort, has_losses_today: Bool) -> Text {
  losses = if has_losses_today { "losses done" } else { "losses due" }
  if cohort.balances() { losses } else { "! {discrepancy(cohort)}, {losses}" }
}

fn discrepancy(cohort: Cohort) -> Text {
  fish = (cohort.counted - cohort.live).abs().with_commas()
  if cohort.missing() > 0 { "{fish} missing" } else { "{fish} extra" }
}

// Says more about the selected row, in three lines unless they wrap. A difference takes one more.
pub fn details(state: Ledger, row: Row, today: time.Date) {
  if row.cohort is some(id) { return cohort_details(state, id, today) }
  tank = state.tanks.at(row.tank)
  held = state.placements.members_of(row.tank).size.with_noun("cohort", "cohorts")
  ui.label("Tank {tank.label}", style: Style { bold: true })
  ui.text("{tank.liters.with_commas()} L, up to {tank.limit.with_commas()} g/L, holding {held}")
  ui.label("")
}

fn cohort_details(state: Ledger, id: Id<Cohort>, today: time.Date) {
  cohort = state.cohorts.at(id)
  ui.label("Cohort {cohort.label}{family(state, id)}", style: Style { bold: true })
  terms = [
    (cohort.live, "live"),
    (cohort.dead, "dead"),
    (cohort.culled, "culled"),
    (cohort.passed, "split off"),
  ]
  sum = terms.map(((count, name)) => "{count.with_commas()} {name}").join(" + ")
  found = if cohort.found > 0 { " ({cohort.found.with_commas()} found)" } else { "" }
  shipped = if cohort.shipped > 0 { " + {cohort.shipped.with_commas()} shipped" } else { "" }
  ui.text("Start {cohort.start.with_commas()}{found} = {sum}{shipped}")
  if not cohort.balances() {
    remedy = if cohort.missing() > 0 {
      "Count again, or write off under losses."
    } else {
      "Count again, or press f to record found fish."
    }

    ui.text(
      "{cohort.counted.with_commas()} by count, so {discrepancy(cohort)}. {remedy}",
      style: unbalanced_style,
    )
  }

  losses_date = if state.has_losses_on(id, today) { some(today) } else { cohort.losses_date }
  if losses_date is some(date) {
    ui.text("Losses were last recorded on {date}.")
  } else {
    ui.label("")
  }
}

fn family(state: Ledger, id: Id<Cohort>) -> Text {
  var text = ""
  if state.families.owner_of(id) is some(parent) {
    text.add(", split from {state.cohorts.at(parent).label}")
  }

  children = state.families.members_of(id).map(child => Text(state.cohorts.at(child).label))
  if not children.is_empty() { text.add(", parent of {children.join(", ")}") }
  text
}

// A row that's too wide for the window goes on to another line, so no figure is cut off.
fn draw(cells: Cells, style: Style, widths: Widths) {
  var text = unicode.fit(cells[0], widths[0])
  for at in 1..=3 { text.add(gap + unicode.pad_start(cells[at], widths[at])) }
  ui.text(text + gap + cells[4], style: style)
}
