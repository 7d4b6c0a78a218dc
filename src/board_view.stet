// How the board's rows are drawn. Whatever a color says is also said in words.
import idmap { Id }
import time
import extra/term_ui as ui
import extra/tui { Style }
import ./board { Row }
import ./cohort { Cohort }
import ./ledger { Ledger }
import ./tank { Tank }
import ./units { Milligrams, grams_text, kilograms_text }

const gauge_cells = 10
const unbalanced_style = Style { color: :yellow, bold: true }
const over_limit_style = Style { color: :red, bold: true }

// Counts what needs attention, since it may be scrolled out of sight.
pub fn summary(state: Ledger, rows: [Row], today: time.Date) {
  cohorts = rows.filter_map(row => row.cohort)
  due = cohorts.count(id => state.cohorts.at(id).losses_date != today)
  unbalanced = cohorts.count(id => not state.cohorts.at(id).balances())
  over = rows.count(
    row => row.cohort is none and state.tanks.at(row.tank).is_over_limit(state.biomass(row.tank))
  )
  ui.row(gap: 3, () => {
    ui.label("Tank ledger, {today}", style: Style { color: :cyan, bold: true })
    ui.spacer()
    if due > 0 { ui.label("{due} due") }
    if unbalanced > 0 { ui.label("{unbalanced} unbalanced", style: unbalanced_style) }
    if over > 0 { ui.label("{over} over limit", style: over_limit_style) }
  })
}

pub fn heading() {
  cells(["Tank / cohort", "Fish", "Biomass, kg", "Density", ""], Style { dim: true })
}

pub fn line(state: Ledger, row: Row, today: time.Date) {
  // A cohort is highlighted exactly when its counts disagree, and a tank when it's over its limit.
  claim cells.calls.size == 1
  claim before cells(_, style) {
    if row.cohort is some(id) {
      state.cohorts.get(id) is some(cohort)
        and (style == unbalanced_style) == (cohort.counted != cohort.live)
    } else {
      (style == over_limit_style) == not state.has_room_for(row.tank, state.load(row.tank))
    }
  }

  if row.cohort is some(id) {
    cohort_line(state.cohorts.at(id), today)
  } else {
    tank_line(state, row.tank)
  }
}

fn tank_line(state: Ledger, id: Id<Tank>) {
  tank = state.tanks.at(id)
  biomass = state.biomass(id)
  is_over = tank.is_over_limit(biomass)
  fish = state.placements.members_of(id).sum(cohort => Int(state.cohorts.at(cohort).live))
  cells(
    [
      tank.label,
      fish.with_commas(),
      "{kilograms_text(biomass)} / {kilograms_text(tank.capacity())}",
      "{tank.density(biomass)} / {tank.limit} g/L",
      if is_over { "! OVER LIMIT" } else { gauge(biomass, tank.capacity()) },
    ],
    if is_over { over_limit_style } else { Style { bold: true } },
  )
}

fn gauge(biomass: Milligrams, capacity: Milligrams) -> Text {
  require 0 <= biomass <= capacity and capacity > 0

  filled = Int(biomass * gauge_cells / capacity)
  "█".repeat(filled) + "░".repeat(gauge_cells - filled)
}

fn cohort_line(cohort: Cohort, today: time.Date) {
  cells(
    [
      "  {cohort.label}",
      cohort.live.with_commas(),
      kilograms_text(cohort.biomass()),
      "{grams_text(cohort.weight)} g each",
      cohort_status(cohort, today),
    ],
    if cohort.balances() { Style {} } else { unbalanced_style },
  )
}

fn cohort_status(cohort: Cohort, today: time.Date) -> Text {
  if not cohort.balances() { return "! {discrepancy(cohort)}" }
  if cohort.losses_date == today { "losses done" } else { "losses due" }
}

fn discrepancy(cohort: Cohort) -> Text {
  gap = (cohort.counted - cohort.live).abs().with_commas()
  if cohort.missing() > 0 { "{gap} missing" } else { "{gap} extra" }
}

// Says more about the selected row.
pub fn details(state: Ledger, row: Row) {
  if row.cohort is some(id) { return cohort_details(state, id) }
  tank = state.tanks.at(row.tank)
  held = state.placements.members_of(row.tank).size.with_noun("cohort", "cohorts")
  ui.label("Tank {tank.label}", style: Style { bold: true })
  ui.label("{tank.liters.with_commas()} L, up to {tank.limit.with_commas()} g/L, holding {held}")
}

fn cohort_details(state: Ledger, id: Id<Cohort>) {
  cohort = state.cohorts.at(id)
  ui.label("Cohort {cohort.label}{family(state, id)}", style: Style { bold: true })
  terms = [
    (cohort.live, "live"),
    (cohort.dead, "dead"),
    (cohort.culled, "culled"),
    (cohort.passed, "split off"),
  ]
  sum = terms.map(((count, name)) => "{count.with_commas()} {name}").join(" + ")
  ui.label("Start {cohort.start.with_commas()} = {sum}")
  if not cohort.balances() {
    remedy = if cohort.missing() > 0 {
      "Count again, or write off under losses."
    } else {
      "Count again."
    }

    ui.label(
      "{cohort.counted.with_commas()} by count, so {discrepancy(cohort)}. {remedy}",
      style: unbalanced_style,
    )
  } else if cohort.losses_date is some(date) {
    ui.label("Losses were last recorded on {date}.")
  }
}

fn family(state: Ledger, id: Id<Cohort>) -> Text {
  var text = ""
  if state.families.owner_of(id) is some(parent) {
    text.add(", split from {state.cohorts.at(parent).label}")
  }

  children = state.families.members_of(id).map(child => Text(state.cohorts.at(child).label))
  if not children.is_empty() { text.add(", parent of {children.join(", ")}") }
  text
}

fn cells(texts: [Text; 5], style: Style) {
  ui.row(gap: 1, style: style, () => {
    ui.label(texts[0], width: :weighted(17))
    ui.label(texts[1], align: :right, width: :weighted(10))
    ui.label(texts[2], align: :right, width: :weighted(18))
    ui.label(texts[3], align: :right, width: :weighted(14))
    ui.label(" {texts[4]}", width: :weighted(17))
  })
}
