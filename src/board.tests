import ./units { Label }

// A label such as "Lot 012b3". Its order is worked out from these parts, and not from its text.
data Name { stem: Stem, is_upper: Bool, zeros: Zeros, number: u32, grade: u8? }
type Stem = lot | pen | smolt
type Zeros = Int where 0 <= it <= 3
type Names = List<Name> where it.size <= 12

fn Name.label(self) -> Label {
  text = "{@stem} {"0".repeat(@zeros)}{@number}{@grade.map(grade => "b{grade}") else ""}"
  Label.of(if @is_upper { text.upper_ascii() } else { text }) else panic("that's a label")
}

// Of two labels with the same values, the one with fewer zeros comes first.
fn Name.rank(self) -> (Int, Int, Int, Int) {
  (Int(@stem), @number, @grade.map(grade => Int(grade)) else -1, @zeros)
}

test "tanks, and each one's cohorts, are in order of label, ignoring case, with numbers by value" (
  tanks: Names,
  cohorts: Names,
  homes: [u8; 12],
) {
  var state = Ledger.new(), held = List<(Name, List<Name>)>()
  for tank in tanks {
    if held.any(((other, _)) => other.rank() == tank.rank()) { continue }
    _ = state.add_tank(Tank { label: tank.label(), liters: 100, limit: 100 })
    held.push((tank, []))
  }

  if held.is_empty() { return }
  for at, cohort in cohorts {
    if cohorts[..at].any(other => other.rank() == cohort.rank()) { continue }
    edit home = held[homes[at] % min(held.size, 2)]  // With two in use, most cohorts share one.
    _ = state.stock(cohort.label(), 1, 1, state.find_tank(home.0.label()))
    home.1.push(cohort)
  }

  var expected = List<Subject>()
  for (tank, names) in held.sorted_by(((tank, _)) => tank.rank()) {
    expected.push(:tank(tank.label()))
    for name in names.sorted_by(name => name.rank()) { expected.push(:cohort(name.label())) }
  }

  expect rows(state).map(row => row.subject(state)) == expected
}
