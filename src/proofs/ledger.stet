// How the ledger's sums change when one cohort does.
part of ledger

spec fn Ledger.load_besides(self, tank: Id<Tank>, cohort: Id<Cohort>) -> Int {
  @load(tank) - share(@placements, tank, cohort, mass_of(@cohorts, cohort))
}

proof fn one_child_changed(
  families: Groups<Cohort, Cohort>,
  cohorts: Cohorts,
  new_families: Groups<Cohort, Cohort>,
  new_cohorts: Cohorts,
  changed: Id<Cohort>,
) {
  require every id: Id<Cohort> {
    id == changed
      or (families.owner_of(id) == new_families.owner_of(id)
        and first_count(cohorts, id) == first_count(new_cohorts, id))
  }

  claim every parent: Id<Cohort> {
    children_total(new_families, new_cohorts, parent)
        - share(new_families, parent, changed, first_count(new_cohorts, changed))
      == children_total(families, cohorts, parent)
        - share(families, parent, changed, first_count(cohorts, changed))
  } by {
    one_member_changed(
      families,
      new_families,
      parent,
      changed,
      id => first_count(cohorts, id),
      id => first_count(new_cohorts, id),
    )
  }
}

proof fn one_mass_changed(
  placements: Groups<Tank, Cohort>,
  cohorts: Cohorts,
  new_placements: Groups<Tank, Cohort>,
  new_cohorts: Cohorts,
  changed: Id<Cohort>,
) {
  require every id: Id<Cohort> {
    id == changed
      or (placements.owner_of(id) == new_placements.owner_of(id)
        and mass_of(cohorts, id) == mass_of(new_cohorts, id))
  }

  claim every tank: Id<Tank> {
    load(new_placements, new_cohorts, tank)
        - share(new_placements, tank, changed, mass_of(new_cohorts, changed))
      == load(placements, cohorts, tank)
        - share(placements, tank, changed, mass_of(cohorts, changed))
  } by {
    one_member_changed(
      placements,
      new_placements,
      tank,
      changed,
      id => mass_of(cohorts, id),
      id => mass_of(new_cohorts, id),
    )
  }
}

proof fn one_lot_member_changed(
  lots: Groups<Cohort, Cohort>,
  cohorts: Cohorts,
  new_lots: Groups<Cohort, Cohort>,
  new_cohorts: Cohorts,
  changed: Id<Cohort>,
) {
  require every id: Id<Cohort> {
    id == changed
      or (lots.owner_of(id) == new_lots.owner_of(id) and cohorts.get(id) == new_cohorts.get(id))
  }

  claim every lot: Id<Cohort> {
    every figure: Figure {
      lot_total(new_lots, new_cohorts, lot, figure)
          - share(new_lots, lot, changed, figure_of(new_cohorts, changed, figure))
        == lot_total(lots, cohorts, lot, figure)
          - share(lots, lot, changed, figure_of(cohorts, changed, figure))
    }
  } by {
    one_member_changed(
      lots,
      new_lots,
      lot,
      changed,
      id => figure_of(cohorts, id, figure),
      id => figure_of(new_cohorts, id, figure),
    )
  }
}

// Each cohort balances, so any number of them do together.
pub proof fn balances_add_up(cohorts: Cohorts, ids: [Id<Cohort>]) {
  claim ids.sum(id => figure_of(cohorts, id, :kept)) + ids.sum(id => figure_of(cohorts, id, :found))
    == ids.sum(id => figure_of(cohorts, id, :live))
      + ids.sum(id => figure_of(cohorts, id, :dead))
      + ids.sum(id => figure_of(cohorts, id, :culled))
      + ids.sum(id => figure_of(cohorts, id, :shipped))

  if ids.size > 0 { balances_add_up(cohorts, ids[..ids.size - 1]) }
}
