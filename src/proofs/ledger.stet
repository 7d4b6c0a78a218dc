// How the ledger's sums change when one cohort does.
part of ledger

proof fn one_child_changed(
  families: Groups<Cohort, Cohort>,
  cohorts: Cohorts,
  new_families: Groups<Cohort, Cohort>,
  new_cohorts: Cohorts,
  changed: Id<Cohort>,
) {
  require every id: Id<Cohort> {
    id == changed
      or (families.owner_of(id) == new_families.owner_of(id)
        and start_of(cohorts, id) == start_of(new_cohorts, id))
  }

  claim every parent: Id<Cohort> {
    children_total(new_families, new_cohorts, parent)
        - share(new_families, parent, changed, start_of(new_cohorts, changed))
      == children_total(families, cohorts, parent)
        - share(families, parent, changed, start_of(cohorts, changed))
  } by {
    one_member_changed(
      families,
      new_families,
      parent,
      changed,
      id => start_of(cohorts, id),
      id => start_of(new_cohorts, id),
    )
  }
}
