// What a technician can record, and what each entry does to the ledger.
import json { Json }
import time
import ./ledger { Ledger, Tank }

pub type Action = add_tank(Tank)

pub data Entry { date: time.Date, action: Action }
pub Entry is Json { is_saved = true }

pub fn Entry.apply(self, edit state: Ledger) {
  match @action {
    :add_tank(tank) => _ = state.add_tank(tank)
  }
}

pub fn Action.describe(self) -> Text {
  match self {
    :add_tank(tank) =>
      "Added tank {tank.label}: {tank.liters.with_commas()} L, up to {tank.limit.with_commas()} g/L"
  }
}
