// Which labels are accepted, and which count as the same.
import system { FakeDisk }
import ../units
import ./helpers { Desk }

with Fs, Disk, FileInfo, FileControl = FakeDisk.new()

test "a tank's label can't be used twice, in any case" {
  var desk = Desk.new()
  expect desk.press("tT1\t1000\t40\rtt1\t5\t5\r").contains("The label t1 is already in use.")
  expect desk.state.rows.size == 1
}

test "labels differ by more than case, spaces at their ends or how an accent was typed" {
  var desk = Desk.new()
  _ = desk.press("tÉtang du nord, bassin 1\t1000\t40\r")
  same =
    each("éTANG DU NORD, BASSIN 1", " Étang du nord, bassin 1 ", "E\u{301}tang du nord, bassin 1")
  expect desk.press("t{same}\t5\t5\r").contains("is already in use.")
  other = each("Étang du nord, bassin 2", "Etang du nord, bassin 1")
  expect desk.press("\x1bt{other}\t 5 \t5\r").contains("Added tank {other}: 5 L")
}

test "a new label's white space becomes plain spaces before it's checked to be free" {
  var desk = Desk.with_coho(2)
  _ = desk.press("nLot A\t10\t1\r")
  desk.expect_refusal("nLot{each("  ", "\u{a0}")}A\t10\t1\r", "The label Lot A is already in use.")
  _ = desk.press("nLot  B\t10\t1\r")
  expect Fs.files["ledger"].contains(`"label":"Lot B"`)
}

test "a new label with an invisible character is refused" {
  (keys, code) = each(
    ("t\u{200b}\t5\t5\r", "200B"),
    ("sLot C\u{200b}\t5\r", "200B"),
    ("nLot\u{ad}D\t5\t5\r", "00AD"),
    ("n\u{200e}Lot E\t5\t5\r", "200E"),
  )
  var desk = Desk.with_coho(2)
  desk.expect_refusal(keys, "Label: this has an invisible character, U+{code}.")
}

test "an older file's labels that look alike or blank are still distinct, and can be used" {
  labels: List<Text> = ["T 2", "T  2", "T\u{a0}2", "\u{200b}"]
  line = `{"date":"2027-01-06","action":{"add_tank":{"label":"?","liters":1000,"limit":40}}}`
  Fs.files["ledger"] = concat([labels.map(label => line.replace("?", label)).join("\n")])
  var desk = Desk.new()
  for at, tank in labels {
    next = labels[(at + 1) % labels.size]
    _ = desk.press(
      "/{tank}\rnA{at}\t10\t1\rsB{at}\t1\t\t\tC{at}\t1\t\t{tank}\tD{at}\t1\t\t{next}\r"
    )
    _ = desk.press("m{next}\r")
    state = Desk.new().state.book.ledger
    homes = ["A", "B", "C", "D"].map(cohort => {
      id = state.find_cohort(units.Label.of("{cohort}{at}") else panic("that's a label"))
      Text(state.tanks.at(state.placements.owner_of(id) else panic("it's open")).label)
    })

    expect homes == [next, tank, tank, next]
  }
}

test "an older file's cohort with such a label can still be recorded against" {
  _ = Desk.stocked().press("nB\t10\t1\r")
  label = each("A\u{200b}", "\u{200b}", "A  B")
  Fs.files["ledger"] = Fs.files["ledger"].replace(`"label":"B"`, "\"label\":\"{label}\"")
  _ = Desk.new().press("/{label}\rc12\rf2\rl1\rsC\t4\r")
  expect Desk.new().press("/{label}\r").contains("Start 12 (2 found) = 7 live + 1 dead")
}

test "a plain label is free even if an older file has an odd one that looks like it" {
  _ = Desk.stocked().press("nB\t10\t1\r")
  odd = each("Lot  A", "Lot\u{a0}A", "Lot A\u{200b}")
  Fs.files["ledger"] = Fs.files["ledger"].replace(`"label":"B"`, "\"label\":\"{odd}\"")
  expect Desk.new().press("nLot A\t5\t1\r").contains("Stocked Lot A (5 at 1 g)")
}
