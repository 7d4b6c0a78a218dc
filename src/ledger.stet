// The tanks and the rules for changing them. This module knows nothing about the screen or the
// file.
import idmap { Id, NamedIdMap }
import ./units { GramsPerLiter, Label, Liters, label_key }

pub data Tank { label: Label, liters: Liters, limit: GramsPerLiter }

pub type Refusal = label_taken(Label)

pub fn Refusal.message(self) -> Text {
  match self {
    :label_taken(label) => "The label {label} is already in use."
  }
}

pub type Ledger { pub readonly tanks: NamedIdMap<Text, Tank> = NamedIdMap.new() }

pub fn Ledger.new() -> Ledger { Ledger {} }

pub fn Ledger.add_tank(edit self, tank: Tank) -> Id<Tank> {
  @tanks.add(label_key(tank.label), tank) else fail Refusal.label_taken(tank.label)
}
