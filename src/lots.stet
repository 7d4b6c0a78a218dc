// What became of each lot: a stocked cohort, and all that were split from it.
import idmap { Id }
import ./cohort { Cohort }
import ./ledger { Figure, Ledger }
import ./shipment { Shipment }
import ./units { Label, Milligrams, label_key, label_order }

// All that a lot has shipped to one place.
pub data Destination { label: Label, fish: Int = 0, mass: Milligrams = 0 }

// `id` and `label` are the stocked cohort's. The counts are totals, so they can pass `max_number`.
pub data Lot {
  id: Id<Cohort>,
  label: Label,
  stocked: Int,
  found: Int,
  live: Int,
  dead: Int,
  culled: Int,
  shipped: Int,
  missing: Int,
  extra: Int,
  destinations: List<Destination>,
}

// In the board's order of labels.
pub fn all(state: Ledger) -> List<Lot> {
  claim every lot in result { lot.accounts_for(state) }

  // Every cohort counts in exactly one.
  claim every id: Id<Cohort> {
    if state.cohorts.has(id) { result.any(lot => state.lots.owner_of(id) == lot.id) }
  }

  claim every j in 0..result.size {
    every i in 0..j { result[i].id != result[j].id }
  }

  stocked_cohorts(state).map(id => add_up(state, id))
}

fn stocked_cohorts(state: Ledger) -> List<Id<Cohort>> {
  claim every id: Id<Cohort> { result.has(id) == (state.lots.owner_of(id) == id) }
  claim every j in 0..result.size {
    every i in 0..j { result[i] != result[j] }
  }

  stocked = state.cohorts.by_id.ids().filter(id => state.families.owner_of(id) is none)
  stocked.sorted_by(id => label_order(state.cohorts.at(id).label))
}

// The figures are those of the lot's own cohorts, and no fish is unaccounted for.
spec fn Lot.accounts_for(self, state: Ledger) -> Bool {
  state.lots.owner_of(@id) == @id
    and state.cohorts.get(@id) is some(first)
    and @label == first.label
    and @stocked == first.start - first.found
    and @found == @total(state, :found)
    and @live == @total(state, :live)
    and @dead == @total(state, :dead)
    and @culled == @total(state, :culled)
    and @shipped == @total(state, :shipped)
    and @missing == @total(state, :missing)
    and @extra == @total(state, :extra)
    and @stocked + @found == @live + @dead + @culled + @shipped
    and @destinations.sum(to => to.fish) == @shipped
    and @destinations.sum(to => to.mass) == state.shipments_of(@id).sum(shipment => shipment.mass)
}

spec fn Lot.total(self, state: Ledger, figure: Figure) -> Int {
  ledger.lot_total(state.lots, state.cohorts, @id, figure)
}

fn add_up(state: Ledger, id: Id<Cohort>) -> Lot {
  require state.lots.owner_of(id) == id
  claim result.id == id and result.accounts_for(state)

  first = state.cohorts.at(id)
  members = state.lots.members_of(id)
  proof ledger.balances_add_up(state.cohorts, members)
  prove ledger.lot_total(state.lots, state.cohorts, id, :kept) == first.start - first.found
  prove state.shipments_of(id).sum(shipment => shipment.fish)
    == ledger.lot_total(state.lots, state.cohorts, id, :shipped)
  Lot {
    id,
    label: first.label,
    stocked: first.start - first.found,
    found: members.sum(member => Int(state.cohorts.at(member).found)),
    live: members.sum(member => Int(state.cohorts.at(member).live)),
    dead: members.sum(member => Int(state.cohorts.at(member).dead)),
    culled: members.sum(member => Int(state.cohorts.at(member).culled)),
    shipped: members.sum(member => Int(state.cohorts.at(member).shipped)),
    missing: members.sum(member => Int(state.cohorts.at(member).missing())),
    extra: members.sum(member => Int(state.cohorts.at(member).extra())),
    destinations: destinations(state.shipments_of(id)),
  }
}

// Each is spelled as in the first shipment there.
fn destinations(shipments: [Shipment]) -> List<Destination> {
  claim result.sum(to => to.fish) == shipments.sum(shipment => shipment.fish)
  claim result.sum(to => to.mass) == shipments.sum(shipment => shipment.mass)

  var totals = Map<Text, Destination>()
  for at, shipment in shipments {
    invariant totals.values().sum(to => to.fish) == shipments[..at].sum(done => done.fish)
    invariant totals.values().sum(to => to.mass) == shipments[..at].sum(done => done.mass)

    edit total = totals.get_or_insert(label_key(shipment.to), Destination { label: shipment.to })
    total.fish += shipment.fish
    total.mass += shipment.mass
  }

  totals.values().sorted_by(total => label_order(total.label))
}

pub fn Lot.balances(self) -> Bool { @missing == 0 and @extra == 0 }

// Returns tenths of a percent. It rounds down, so that only a lot with no losses reads 100.0%.
pub fn Lot.survival(self) -> Int {
  require @live + @shipped >= 0 and @stocked + @found > 0
  claim result * (@stocked + @found)
    <= 1000 * (@live + @shipped)
    < (result + 1) * (@stocked + @found)

  (@live + @shipped) * 1000 / (@stocked + @found)
}
