// What a technician can record, and what each entry does to the ledger.
import ./ledger { Ledger, Tank }

pub type Action = add_tank(Tank)

pub fn Action.apply(self, edit state: Ledger) {
  match self {
    :add_tank(tank) => _ = state.add_tank(tank)
  }
}

pub fn Action.describe(self) -> Text {
  match self {
    :add_tank(tank) =>
      "Added tank {tank.label}: {tank.liters.with_commas()} L, up to {tank.limit.with_commas()} g/L"
  }
}
