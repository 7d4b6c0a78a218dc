// The rows of the board: each tank, followed by the cohorts in it.
import idmap { Id }
import ./cohort { Cohort }
import ./ledger { Ledger }
import ./tank { Tank }
import ./units { label_order }

// `cohort` is none in the tank's own row.
pub data Row { tank: Id<Tank>, cohort: Id<Cohort>? = none }

pub spec fn Row.belongs_in(self, state: Ledger) -> Bool {
  if @cohort is some(id) { state.placements.owner_of(id) == @tank } else { state.tanks.has(@tank) }
}

pub fn rows(state: Ledger) -> List<Row> {
  // Every tank has a row, and so does every open cohort, with the tank that it's in. No other does.
  claim every row: Row { result.has(row) == row.belongs_in(state) }

  var found = List<Row>()
  tanks = state.tanks.by_id.ids().sorted_by(id => label_order(state.tanks.at(id).label))
  for done, tank in tanks {
    invariant every row: Row {
      found.has(row) == (row.belongs_in(state) and tanks[..done].has(row.tank))
    }

    found.push(Row { tank })
    spec earlier = found
    held =
      state.placements.members_of(tank).sorted_by(id => label_order(state.cohorts.at(id).label))
    for at, cohort in held {
      invariant every row: Row {
        found.has(row)
          == (earlier.has(row)
            or (row.tank == tank and row.cohort is some(id) and held[..at].has(id)))
      }

      found.push(Row { tank, cohort })
    }
  }

  found
}

pub fn Row.label(self, state: Ledger) -> Text {
  if @cohort is some(id) { state.cohorts.at(id).label } else { state.tanks.at(@tank).label }
}

// What a row is about. Unlike an id, it means the same in a ledger that has been read afresh.
pub type Subject = tank(Text) | cohort(Text)

pub fn Row.subject(self, state: Ledger) -> Subject {
  if @cohort is none { :tank(@label(state)) } else { :cohort(@label(state)) }
}
