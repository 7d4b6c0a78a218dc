// Shipping `all` of a cohort.
import system { FakeDisk }
import ../lots
import ../model { CohortName, Model, Step, opening }
import ../units
import ./helpers { Desk, Steps, dialog_lines, keys_for }

with Fs, Disk, FileInfo, FileControl = FakeDisk.new()

// Returns the last line of the whole ledger's history, without its date.
fn Desk.last_entry(edit self) -> Text {
  @session.resize((140, 24))
  lines = dialog_lines(@frame_after("a"))
  _ = @press("\x1b")
  lines[lines.size - 1].trim_prefix("{@today} ")
}

test "all of a cohort is shipped, and its tank can be retired straight away" {
  var desk = Desk.with_coho(20)
  expect desk.press("x").contains("up to 1,000, or all")
  expect not desk.press("Elk River\tall\r").contains("due")
  expect desk.board() == ["T1 0 0.0 / 40.0 0 / 40 g/L ░░░░░░░░░░"]
  expect desk.report() == [
    "Coho: 1,000 stocked, 0 found, 100.0% survival",
    "0 live, 0 dead, 0 culled, 1,000 shipped",
    "To Elk River: 1,000 fish, 20.0 kg",
  ]
  expect desk.press("ryes\r").contains("Retired tank T1")
}

test "the last truck takes what's left at its own weight, and one undo brings that back" {
  var desk = Desk.new()
  _ = desk.press("tT1\t20000\t40\rnCoho\t15000\t13\r")
  expect desk.press("xElk River\t\t100\t13.4\r").contains("Shipped 7,463 fish")
  _ = desk.press("xElk River\tall\t101.2\r")
  if each(false, true) { desk = Desk.new() }
  expect desk.last_entry()
    == "Shipped all 7,537 fish (101.2 kg) from Coho to Elk River, loaded as 101.2 kg at 13.427 g"
  expect desk.state.rows.size == 1
  expect desk.report().last() == "To Elk River: 15,000 fish, 201.2 kg"

  _ = desk.press("uyes\r")
  expect desk.board()[0].starts_with("T1 7,537")
  expect desk.board()[1] == "Coho 7,537 98.0 13 g each losses due"
  expect desk.report().last() == "To Elk River: 7,463 fish, 100.0 kg"
}

test "all is typed in any case, and takes neither lost fish nor a child's" {
  var desk = Desk.with_coho(2)
  _ = desk.press("l30\t5\rsSmall\t400\rxElk River\t{each(" ALL ", "\u{a0}aLl")}\t\t2.5\r")
  expect desk.board()
    == ["T1 400 0.8 / 40.0 1 / 40 g/L ░░░░░░░░░░", "Small 400 0.8 2 g each losses due"]
  expect desk.report() == [
    "Coho: 1,000 stocked, 0 found, 96.5% survival",
    "400 live, 30 dead, 5 culled, 565 shipped",
    "To Elk River: 565 fish, 1.5 kg",
  ]
}

test "a weighed load of all is reported at its kilograms, and not by its rounded mean" {
  var desk = Desk.new()
  _ = desk.press("tT1\t1000\t40\rnFry\t400000\t0.1\rxElk River\tall\t39.8\r")
  expect desk.last_entry().ends_with("loaded as 39.8 kg at 0.1 g")
  expect desk.report().last() == "To Elk River: 400,000 fish, 39.8 kg"
}

test "a slip with all is refused, and no other field takes it as a number" {
  (keys, reason) = each(
    ("xElk River\tall\t6\t2", "With all, enter kilograms or a mean weight, but not both."),
    ("xElk River\tall\t0.001", "That's 0 g each for 3,000 fish. A mean weight is from 0.001"),
    ("xElk River\tall\t0", "Kilograms: enter a weight"),
    ("x\tall", "Destination: enter some printable text."),
    ("xElk River\tal", "Fish: enter a whole number"),
    ("xElk River\tall 5", "Fish: enter a whole number"),
    ("xElk River\t3000\t6", "Enter fish or kilograms, but not both."),
    ("xElk River\t\tall", "Kilograms: enter a weight"),
    ("xElk River\tall\t\tall", "Mean weight: enter grams"),
    ("lall", "Deaths: enter a whole number"),
    ("call", "Fish counted: enter a whole number"),
    ("fall", "Fish found: enter a whole number"),
    ("sSmall\tall", "Fish: enter a whole number"),
    ("nChum\tall\t2", "Fish: enter a whole number"),
  )
  var desk = Desk.new()
  _ = desk.press("tT1\t1000\t40\rnCoho\t3000\t2\r")
  desk.expect_refusal("{keys}\r", reason)
  _ = desk.press("xElk River\tall\t0.002\r")
  expect desk.last_entry().ends_with("loaded as 0.002 kg at 0.001 g")
}

test "all is refused if its fish would each be too heavy" {
  var desk = Desk.new()
  _ = desk.press("tT1\t1000\t40\rnSturgeon\t1\t30000\r")
  desk.expect_refusal("xElk River\tall\t1000\r", "That's 1000000 g each for 1 fish.")
  _ = desk.press("xElk River\tall\t999.999\r")
  expect desk.last_entry().ends_with("loaded as 999.999 kg at 999999 g")
}

test "a weighed load of all keeps its exact weight, unless no fish could have its mean" (
  fish: units.SomeCount,
  kilograms: units.ShipmentWeight,
) {
  var desk = Desk.new()
  _ = desk.press("tT1\t100000\t40\rnFry\t{fish}\t0.001\r")
  keys = "xElk River\tall\t{kilograms}\r"
  mass = kilograms.units * 1000
  mean = mass / fish + Int(2 * (mass % fish) >= fish)
  if mean < 1 or mean > 999_999_999 { return desk.expect_refusal(keys, "g each for") }

  _ = desk.press(keys)
  expect desk.last_entry().ends_with(" kg at {units.grams_text(units.Grams.units(mean))} g")
  expect lots.all(Desk.new().state.book.ledger)[0].destinations
    == [lots.Destination { label: "Elk River", fish, mass }]
}

test "all can leave a tank that's over its limit, which can then be restocked" {
  var desk = Desk.with_coho(40)
  expect desk.press("w50\r").contains("1 over limit")
  expect not desk.press("xElk River\tall\r").contains("over limit")
  expect desk.report().last() == "To Elk River: 1,000 fish, 50.0 kg"
  expect desk.press("nChum\t1000\t40\r").contains("Stocked Chum (1,000 at 40 g) in T1")
}

test "all is refused while a cohort's counts disagree, and accepted once they're settled" {
  (keys, reason, remedy, fish) = each(
    ("c990\r", "Coho has 10 missing. Count again, or write them off first.", "l\t\t10\r", "990"),
    ("c0\r", "Coho has 1,000 missing.", "c1000\r", "1,000"),
    ("c1010\r", "Coho has 10 extra. Count again, or record them as found first.", "f10\r", "1,010"),
    ("c1010\rl1000\r", "Coho has 10 extra.", "f10\r", "10"),
  )
  shipping = "xElk River\tall\t{each("", "2")}\r"
  var desk = Desk.with_coho(2)
  _ = desk.press(keys)
  desk.expect_refusal(shipping, reason)
  expect desk.is_highlighted(1)
  expect desk.press(remedy + shipping).contains("Shipped all {fish} fish")
  expect desk.state.rows.size == 1
}

test "one undo of all brings a cohort back just as it was, whatever it had been through" (
  steps: Steps,
  truck: model.LastTruck,
) {
  var desk = Desk.new()
  books = desk.take_steps(opening + [:lose(:a, 1, 1, 0)] + steps, Model {})
  for name in CohortName.all {
    step = Step.ship_all(name, truck)
    if books.after(step, desk.today) is none { continue }
    (saved, before) = (copy Fs.files["ledger"], copy desk.state.book.ledger)
    expect desk.press(keys_for(step, books) else panic("it's open")).contains("Shipped all")
    _ = desk.press("uyes\r")
    expect Fs.files["ledger"] == saved
    expect desk.state.book.ledger.cohorts.by_id.values == before.cohorts.by_id.values
    desk.expect_to_show(books)
  }
}
