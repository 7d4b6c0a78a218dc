// The rows of the board: each tank, followed by the cohorts in it.
import idmap { Id }
import ./cohort { Cohort }
import ./ledger { Ledger }
import ./tank { Tank }
import ./units { label_order }

// `cohort` is none in the tank's own row.
pub data Row { tank: Id<Tank>, cohort: Id<Cohort>? = none }

pub fn rows(state: Ledger) -> List<Row> {
  var found = List<Row>()
  for tank in state.tanks.by_id.ids().sorted_by(id => label_order(state.tanks.at(id).label)) {
    found.push(Row { tank })
    held = state.placements.members_of(tank)
    for cohort in held.sorted_by(id => label_order(state.cohorts.at(id).label)) {
      found.push(Row { tank, cohort })
    }
  }

  found
}

pub fn Row.label(self, state: Ledger) -> Text {
  if @cohort is some(id) { state.cohorts.at(id).label } else { state.tanks.at(@tank).label }
}

// Two rows are about the same thing even if a cohort has changed tanks.
pub fn Row.is_about_same(self, other: Row) -> Bool {
  @cohort == other.cohort and (@cohort is not none or @tank == other.tank)
}
