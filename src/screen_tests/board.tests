// The board's rows: their figures, their order and their warnings.
import system { FakeDisk }
import ../units
import ./helpers { Columns, Desk }

with Fs, Disk, FileInfo, FileControl = FakeDisk.new()

test "an empty board says how to begin" { expect Desk.new().press("").contains("Press t") }

test "the board shows each tank's biomass against its limit" {
  expect Desk.stocked().board() == [
    "T1 1,000 10.0 / 40.0 10 / 40 g/L ██░░░░░░░░",
    "A 1,000 10.0 10 g each losses due",
    "T2 0 0.0 / 40.0 0 / 40 g/L ░░░░░░░░░░",
  ]
}

test "fish can outgrow their tank, and the board says so" {
  var desk = Desk.stocked()
  expect desk.press("w40.5\r").contains("1 over limit")
  expect desk.board()[0] == "T1 1,000 40.5 / 40.0 41 / 40 g/L ! OVER LIMIT"
  expect not desk.press("tT3\t2000\t40\r\x1b[H\x1b[Bmt3\r").contains("over limit")
}

test "a tank's cohorts are in order of label, ignoring case, with numbers by value" {
  var desk = Desk.new()
  _ = desk.press("tT1\t1000\t40\rnLot 10\t10\t1\rnlot 2\t10\t1\rnLot 1\t10\t1\r")
  expect desk.board()[1..]
    == ["Lot 1", "lot 2", "Lot 10"].map(label => "{label} 10 0.1 1 g each losses due")
}

test "zeros at the start of a number don't move it down the board" {
  var desk = Desk.new()
  _ = desk.press("tT1\t1000\t40\rnLot 10\t10\t1\rnLot 007\t10\t1\rnLot 8\t10\t1\r")
  expect desk.board()[1..]
    == ["Lot 007", "Lot 8", "Lot 10"].map(label => "{label} 10 0.1 1 g each losses due")
}

test "a large tank's limit isn't cut off" {
  var desk = Desk.new()
  _ = desk.press("tPen 1\t30000000\t25\rnSmolts\t1800000\t250.125\r")
  expect desk.board()[0] == "Pen 1 1,800,000 450,225.0 / 750,000.0 16 / 25 g/L ██████░░░░"
}

test "every figure is shown in full, however large it is and however narrow the window" (
  columns: Columns,
  liters: units.Liters,
  count: units.SomeCount,
  counted: units.Count,
  weight: units.FishWeight,
) {
  var desk = Desk.new()
  label = each("A", "Steelhead 2026, the small grade from the north raceway")
  grams = units.grams_text(weight)
  _ = desk.press(
    "tT1\t{liters}\t{units.max_number}\rn{label}\t{count}\t0.001\rw{grams}\rc{counted}\r"
  )
  desk.session.resize((columns, 40))  // This is tall enough that nothing has to be scrolled to.
  words = desk.press("").words().list().join(" ")

  mass = i128(max(count, counted)) * weight.units
  (biomass, fish) = (units.kilograms_text(mass), count.with_commas())
  capacity = units.kilograms_text(i128(liters) * units.max_number * 1000)
  density = (mass + i128(liters) * 1000 - 1) / (i128(liters) * 1000)
  expect words.contains("T1 {fish} {biomass} / {capacity} {density} / {units.max_number} g/L")
  expect words.contains("{fish} {biomass} {grams} g each")
  expect words.contains("Start {fish} = {fish} live + 0 dead + 0 culled + 0 split off")
  if counted != count {
    gap =
      "{(count - counted).abs().with_commas()} {if counted < count { "missing" } else { "extra" }}"
    expect words.contains("each ! {gap}, losses due") and words.contains("by count, so {gap}.")
  }
}

test "the last row stays in view when its details take another line" {
  var desk = Desk.new()
  _ = desk.press("tT1\t1000\t40\r" + List.filled_by(30, n => "nLot {n}\t10\t1\r").join(""))
  _ = desk.press("c9\r\x1b[A")
  expect desk.press("\x1b[B").contains("! 1 missing, losses due")
}
