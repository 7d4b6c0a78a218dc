// Shipping some of a cohort, by number or by weight.
import system { FakeDisk }
import ./helpers { Desk }

with Fs, Disk, FileInfo, FileControl = FakeDisk.new()

test "shipped fish are neither deaths nor culls, and leave the day's losses due" {
  var desk = Desk.with_coho(20)
  expect desk.press("").contains("x ship") and not desk.press("").contains("shipped")
  expect desk.press("xElk River\t400\r")
    .contains("Start 1,000 = 600 live + 0 dead + 0 culled + 0 split off + 400 shipped")
  expect desk.board()
    == ["T1 600 12.0 / 40.0 12 / 40 g/L ███░░░░░░░", "Coho 600 12.0 20 g each losses due"]
}

test "a shipment by weight takes the nearest number of fish, and weighs what was typed" {
  var desk = Desk.with_coho(8)
  _ = desk.press("xMill Pond\t\t1.004\rxElk River\t\t2\t12\r")
  expect desk.board()[1] == "Coho 707 5.7 8 g each losses due"
  expect desk.report()[2..] == ["To Elk River: 167 fish, 2.0 kg", "To Mill Pond: 126 fish, 1.1 kg"]
  desk.expect_refusal("xElk River\t\t0.003\r", "That's no fish")
}

test "a shipment that's refused says why, and leaves the file alone" {
  (keys, reason) = each(
    ("Elk River\t0", "Fish: enter a whole number from 1"),
    ("Elk River\t1001", "Coho has only 1,000 fish."),
    ("Elk River\t\t2.001", "Coho has only 1,000 fish."),
    ("Elk River\t\t999999.999\t0.001", "Coho has only 1,000 fish."),
    ("Elk River\t\t0.003\t8", "That's no fish"),
    ("Elk River\t500\t1", "Enter fish or kilograms, but not both."),
    ("Elk River", "Enter either fish or kilograms."),
    ("Elk River\t5\t\t0", "Mean weight: enter grams"),
    ("\t5", "Destination: enter some printable text."),
    ("Elk\u{200b}\t5", "Destination: this has an invisible character, U+200B."),
  )
  var desk = Desk.with_coho(2)
  desk.expect_refusal("x{keys}\r", reason)
}

test "kilograms have to be a whole number of grams" {
  typed = each("0", "-1", "0.0005", "1.2345", "1,5", "1000000", "99999999999999999999", "lots")
  var desk = Desk.with_coho(2)
  desk.expect_refusal("xElk River\t\t{typed}\r", "Kilograms: enter a weight from 0.001 to")
}

test "missing fish can't be shipped, and keep their cohort and lot highlighted" {
  var desk = Desk.with_coho(2)
  _ = desk.press("c990\r")
  desk.expect_refusal("xElk River\t991\r", "Coho has only 990 fish.")
  _ = desk.press("xElk River\t990\r")
  expect desk.board()[1] == "Coho 10 0.1 2 g each ! 10 missing, losses due"
  expect desk.is_highlighted(1)
  desk.expect_refusal("r", "T1 can't be retired")
  expect desk.report() == [
    "* Coho: 1,000 stocked, 0 found, 100.0% survival",
    "* 10 live, 0 dead, 0 culled, 990 shipped",
    "* ! 10 missing, 0 extra",
    "To Elk River: 990 fish, 2.0 kg",
  ]

  _ = desk.press("l\t\t10\r")
  expect desk.state.rows.size == 1
  expect desk.report() == [
    "Coho: 1,000 stocked, 0 found, 99.0% survival",
    "0 live, 10 dead, 0 culled, 990 shipped",
    "To Elk River: 990 fish, 2.0 kg",
  ]
}

test "fish can be shipped from a tank that's over its limit, and the rest keep their weight" {
  var desk = Desk.with_coho(40)
  _ = desk.press("w50\rxElk River\t100\t\t60\r")
  expect desk.board()[0] == "T1 900 45.0 / 40.0 45 / 40 g/L ! OVER LIMIT"
  _ = desk.press("xElk River\t100\r")
  expect desk.board()[0] == "T1 800 40.0 / 40.0 40 / 40 g/L ██████████"
  expect desk.report().last() == "To Elk River: 200 fish, 11.0 kg"
}
