// How the board's rows are drawn. Whatever a color says is also said in words.
import idmap { Id }
import time
import extra/term_ui as ui
import extra/tui { Style }
import ./board { Row }
import ./cohort { Cohort }
import ./ledger { Ledger }
import ./tank { Tank }
import ./units { Milligrams, grams_text, kilograms_text }

const gauge_cells = 10

pub fn heading() {
  cells(["Tank / cohort", "Fish", "Biomass, kg", "Density", ""], Style { dim: true })
}

pub fn line(state: Ledger, row: Row, today: time.Date) {
  if row.cohort is some(id) {
    cohort_line(state.cohorts.at(id), today)
  } else {
    tank_line(state, row.tank)
  }
}

fn tank_line(state: Ledger, id: Id<Tank>) {
  tank = state.tanks.at(id)
  biomass = state.biomass(id)
  is_over = tank.is_over_limit(biomass)
  fish = state.placements.members_of(id).sum(cohort => Int(state.cohorts.at(cohort).live))
  cells(
    [
      tank.label,
      fish.with_commas(),
      "{kilograms_text(biomass)} / {kilograms_text(tank.capacity())}",
      "{tank.density(biomass)} / {tank.limit} g/L",
      if is_over { "! OVER LIMIT" } else { gauge(biomass, tank.capacity()) },
    ],
    Style { bold: true, color: if is_over { :red } else { :usual } },
  )
}

fn gauge(biomass: Milligrams, capacity: Milligrams) -> Text {
  require 0 <= biomass <= capacity and capacity > 0

  filled = Int(biomass * gauge_cells / capacity)
  "█".repeat(filled) + "░".repeat(gauge_cells - filled)
}

fn cohort_line(cohort: Cohort, today: time.Date) {
  cells(
    [
      "  {cohort.label}",
      cohort.live.with_commas(),
      kilograms_text(cohort.biomass()),
      "{grams_text(cohort.weight)} g each",
      if cohort.losses_date == today { "losses done" } else { "losses due" },
    ],
    Style {},
  )
}

// Says more about the selected row.
pub fn details(state: Ledger, row: Row) {
  if row.cohort is some(id) { return cohort_details(state, id) }
  tank = state.tanks.at(row.tank)
  held = state.placements.members_of(row.tank).size.with_noun("cohort", "cohorts")
  ui.label("Tank {tank.label}", style: Style { bold: true })
  ui.label("{tank.liters.with_commas()} L, up to {tank.limit.with_commas()} g/L, holding {held}")
}

fn cohort_details(state: Ledger, id: Id<Cohort>) {
  cohort = state.cohorts.at(id)
  ui.label("Cohort {cohort.label}", style: Style { bold: true })
  terms = [(cohort.live, "live"), (cohort.dead, "dead"), (cohort.culled, "culled")]
  sum = terms.map(((count, name)) => "{count.with_commas()} {name}").join(" + ")
  ui.label("Start {cohort.start.with_commas()} = {sum}")
  ui.label(
    if cohort.losses_date is some(date) {
      "Losses were last recorded on {date}."
    } else {
      "No losses have been recorded."
    }
  )
}

fn cells(texts: [Text; 5], style: Style) {
  ui.row(gap: 1, style: style, () => {
    ui.label(texts[0], width: :weighted(17))
    ui.label(texts[1], align: :right, width: :weighted(10))
    ui.label(texts[2], align: :right, width: :weighted(18))
    ui.label(texts[3], align: :right, width: :weighted(14))
    ui.label(" {texts[4]}", width: :weighted(17))
  })
}
