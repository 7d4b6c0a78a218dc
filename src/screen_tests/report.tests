// The report on the lots.
import system { FakeDisk }
import ../units
import ./helpers { Columns, Desk, dialog_lines }

with Fs, Disk, FileInfo, FileControl = FakeDisk.new()

test "the report says so if there are no lots" {
  var desk = Desk.new()
  expect desk.press(each("", "tT1\t100000\t40\r")).contains("o lots")
  expect desk.report() == ["There are no lots yet."]
}

test "a lot that's shipped to the last fish leaves the board, and stays in the report" {
  var desk = Desk.with_coho(20)
  _ = desk.press("xElk River\t400\rw30\r")
  expect desk.report().last() == "To Elk River: 400 fish, 8.0 kg"
  _ = desk.press("xelk  river\t600\t\t32.5\r")
  if each(false, true) { desk = Desk.new() }
  expect desk.state.rows.size == 1 and not desk.press("").contains("due")
  expect desk.report() == [
    "Coho: 1,000 stocked, 0 found, 100.0% survival",
    "0 live, 0 dead, 0 culled, 1,000 shipped",
    "To Elk River: 1,000 fish, 27.5 kg",
  ]

  _ = desk.press("uyes\r")
  expect desk.board()[0].starts_with("T1 600")
  expect desk.board()[1] == "Coho 600 18.0 30 g each losses due"
  expect desk.report().last() == "To Elk River: 400 fish, 8.0 kg"
}

test "a lot has all that were split from it, at any depth, and closed ones too" {
  var desk = Desk.new()
  _ = desk.press("tT1\t1000\t40\rnCoho\t3000\t2\rl101\t20\rsSmall\t1000\r/small\rsTiny\t300\r")
  _ = desk.press("/tiny\rc305\rf5\rxPond 10\t305\r/small\rxpond 2\t700\rnChum\t10\t1\r")
  expect desk.report() == [
    "Chum: 10 stocked, 0 found, 100.0% survival",
    "10 live, 0 dead, 0 culled, 0 shipped",
    "Coho: 3,000 stocked, 5 found, 95.9% survival",
    "1,879 live, 101 dead, 20 culled, 1,005 shipped",
    "To pond 2: 700 fish, 1.4 kg",
    "To Pond 10: 305 fish, 0.7 kg",
  ]
}

test "a lot's missing fish and its extra fish never cancel" {
  var desk = Desk.with_coho(2)
  _ = desk.press("sSmall\t400\rc590\r/small\rc410\r")
  expect desk.report()[1..]
    == ["* 1,000 live, 0 dead, 0 culled, 0 shipped", "* ! 10 missing, 10 extra"]
  desk.expect_refusal("xElk River\t401\r", "Small has only 400 fish.")
  _ = desk.press("xElk River\t400\r")
  expect desk.board()[2] == "Small 0 0.1 2 g each ! 10 extra, losses due"
}

test "a destination's kilograms are added up before they're rounded" {
  var desk = Desk.with_coho(1)
  _ = desk.press("xElk River\t\t0.099\r" + "xElk River\t1\t\t0.5\r".repeat(2))
  expect desk.report().last() == "To Elk River: 101 fish, 0.1 kg"
  _ = desk.press("xElk River\t1\t\t0.001\r")
  expect desk.report().last() == "To Elk River: 102 fish, 0.2 kg"
}

test "a destination may have a tank's label, and a lot outlasts its tank" {
  var desk = Desk.with_coho(2)
  expect desk.press("xT1\t\t2\rryes\r").contains("Retired tank T1")
  expect desk.report()[1..]
    == ["0 live, 0 dead, 0 culled, 1,000 shipped", "To T1: 1,000 fish, 2.0 kg"]
}

test "each lot spells a destination as its own first shipment there did, from whichever cohort" {
  var desk = Desk.with_coho(2)
  _ = desk.press("sSmall\t400\rnChum\t10\t1\rxÉTANG\t1\r/small\rxÉtang\t2\r/coho\rxétang\t3\r")
  expect desk.report().filter(line => line.starts_with("To "))
    == ["To ÉTANG: 1 fish, 0.1 kg", "To Étang: 5 fish, 0.1 kg"]
}

// The lot Fry has 1,000,000,004 live fish, in Fry and Small. Sixty lots come before it.
fn Desk.with_fry() -> Desk {
  var desk = Desk.new()
  _ = desk.press("tT1\t100000\t40\rnFry\t999999999\t0.001\rsSmall\t400\r/small\rc405\rf5\r")
  _ = desk.press(List.filled_by(60, n => "nA {n + 1}\t1\t1\r").join(""))
  desk
}

test "the report opens with the selected cohort's lot in view, and its total in full" {
  var desk = Desk.with_fry()
  desk.session.resize((each(80, 40), 24))
  _ = desk.press("/small\r")
  lines = desk.report()
  expect lines.any(line => line.starts_with("Fry: 999,999,999 stocked"))
  expect lines.any(line => line.starts_with("1,000,000,004 live"))

  _ = desk.press("/a 30\r")
  expect desk.report()[0].starts_with("A 30: ")
  _ = desk.press("/t1\r")
  expect desk.report()[0].starts_with("A 1: ")
}

test "the report scrolls away from the lot that it opened at" {
  var desk = Desk.with_fry()
  _ = desk.press("/a 30\r")
  expect dialog_lines(desk.frame_after("o\x1b[A\x1b[A"))[0].starts_with("A 29: ")
  expect dialog_lines(desk.frame_after("\x1b[H"))[0].starts_with("A 1: ")
  expect desk.press("\x1b[F").contains("1,000,000,004 live")
}

test "a lot can have more destinations than the screen has rows" {
  var desk = Desk.with_coho(2)
  _ = desk.press(List.filled_by(30, n => "xPond {n + 1}\t1\r").join(""))
  expect desk.press("o").contains("Coho: 1,000 stocked")
  expect desk.press("\x1b[F").contains("To Pond 30: 1 fish")
}

test "the report shows every figure in full, however large it is and however narrow the window" (
  columns: Columns,
  shipped: [units.SomeCount; 2],
  weight: units.FishWeight,
) {
  label = each("A", "Steelhead 2026, the small grade from the north raceway")
  (most, grams) = (units.max_number, units.grams_text(weight))
  var desk = Desk.new()
  _ = desk.press("tT1\t{most}\t{most}\rn{label}\t{most}\t0.001\rsB\t1\rsC\t1\r")
  for at, cohort in ["B", "C"] {
    _ = desk.press("/{cohort}\rc{most}\rf{most - 1}\rx{label}\t{shipped[at]}\t\t{grams}\r")
  }

  desk.session.resize((columns, 40))  // This is tall enough that nothing has to be scrolled to.
  (found, fish) = (2 * (most - 1), Int(shipped[0]) + shipped[1])
  mass = units.kilograms_text(i128(fish) * weight.units)
  expect desk.report().join(" ")
    == [
      "{label}: 999,999,999 stocked, 1,999,999,996 found, 100.0% survival",
      "{(most + found - fish).with_commas()} live, 0 dead, 0 culled, {fish.with_commas()} shipped",
      "To {label}: {fish.with_commas()} fish, {mass} kg",
    ].join(" ")
}

test "no key changes anything while the report is open" {
  var desk = Desk.stocked()
  (saved, board) = (copy Fs.files["ledger"], desk.board())
  _ = desk.press("o" + each("l\r", "uyes\r", "xB\t5\r", "\x1b[B", "\x1b[H") + "\x1b")
  expect Fs.files["ledger"] == saved and desk.board() == board and desk.state.selected == 1
}
