// Fresh counts, and settling the missing or extra fish that they show.
import system { FakeDisk }
import ../units
import ./helpers { Desk }

with Fs, Disk, FileInfo, FileControl = FakeDisk.new()

test "a count that disagrees is highlighted until another agrees" {
  (counted, status) = each((980, "! 20 missing"), (1001, "! 1 extra"), (0, "! 1,000 missing"))
  var desk = Desk.stocked()
  expect not desk.is_highlighted(1)
  expect desk.press("c{counted}\r").contains("1 unbalanced")
  expect desk.is_highlighted(1) and desk.board()[1].ends_with("{status}, losses due")
  expect not desk.press("c1000\r").contains("unbalanced") and not desk.is_highlighted(1)
}

test "an unbalanced cohort shows its difference, and whether its losses are due" {
  var desk = Desk.with_coho(2)
  expect desk.press("c990\r").contains("1 due")
  expect desk.board()[1] == "Coho 1,000 2.0 2 g each ! 10 missing, losses due"
  screen = desk.press("l3\r")
  expect desk.board()[1] == "Coho 997 2.0 2 g each ! 10 missing, losses done"
  expect not screen.contains("due") and screen.contains("Losses were last recorded on 2027-01-07.")
}

test "missing fish are settled by writing them off, and not by later deaths" {
  var desk = Desk.stocked()
  expect desk.press("c980\rl20\r").contains("960 by count, so 20 missing")
  expect desk.press("l\t\t21\r").contains("A has only 20 missing.")
  expect desk.press("\x1520\r").contains("Start 1,000 = 960 live + 40 dead")
  expect not desk.is_highlighted(1)
}

test "extra fish keep a cohort in its tank" {
  var desk = Desk.stocked()
  _ = desk.press("c1020\rl1000\r")
  expect desk.board()[1] == "A 0 0.2 10 g each ! 20 extra, losses done"
  _ = desk.press("c0\r")
  expect desk.state.rows.size == 2
}

test "extra fish in a full tank are put on the books, and it stays over its limit" {
  var desk = Desk.with_coho(40)
  _ = desk.press("c1010\rf10\r")
  if each(false, true) { desk = Desk.new() }
  expect desk.board()
    == ["T1 1,010 40.4 / 40.0 41 / 40 g/L ! OVER LIMIT", "Coho 1,010 40.4 40 g each losses due"]
  expect desk.press("/coho\r").contains("Start 1,010 (10 found) = 1,010 live + 0 dead")
  expect not desk.is_highlighted(1)

  expect desk.press("uyes\r").contains("Start 1,000 = 1,000 live")
  expect desk.board()[1].contains("! 10 extra") and desk.is_highlighted(1)
}

test "no more fish are found than a count showed to be extra, and the rest stay highlighted" {
  var desk = Desk.with_coho(2)
  desk.expect_refusal("f1\r", "Coho has no extra fish.")
  _ = desk.press("c990\r")
  desk.expect_refusal("f1\r", "Coho has no extra fish.")
  _ = desk.press("c1010\r")
  desk.expect_refusal("f{each("0", "", "-1", "1.5")}\r", "Fish found: enter a whole number from 1")
  desk.expect_refusal("f11\r", "Coho has only 10 extra.")
  expect desk.press("f4\r").contains("Start 1,004 (4 found) = 1,004 live")
  expect desk.board()[1].contains("! 6 extra") and desk.is_highlighted(1)
  expect desk.press("f6\r").contains("Start 1,010 (10 found)") and not desk.is_highlighted(1)
}

test "fish that are found in a child leave its parent's figures alone" {
  var desk = Desk.with_coho(2)
  expect desk.press("sSmall\t400\r/small\rc405\rf5\r").contains("Start 405 (5 found) = 405 live")
  parent = "Start 1,000 = 600 live + 0 dead + 0 culled + 400 split off"
  expect desk.press("/coho\r").contains(parent)
  expect desk.press("/small\rl405\r").contains("Losses in Small: 405 dead")
  expect desk.state.rows.size == 2 and desk.press("/coho\r").contains(parent)
}

test "found fish can take a starting count up to the largest number, and no further" {
  var desk = Desk.new()
  _ = desk.press("tT1\t100000\t40\rnFry\t999999999\t0.001\rl1\rc999999999\r")
  desk.expect_refusal("f1\r", "Fry's starting count can't pass 999,999,999.")
  expect desk.press("").contains("by count, so 1 extra")
  expect desk.press("nParr\t999999998\t0.001\rc999999999\rf1\r")
    .contains("Start 999,999,999 (1 found)")
}

test "the keys and the advice for extra fish name f, and the history has what was found" {
  var desk = Desk.with_coho(2)
  expect desk.press("").contains("f found")
  expect desk.press("c1010\r")
    .contains("so 10 extra. Count again, or press f to record found fish.")
  expect desk.press("f10\rh").contains("2027-01-07  Found 10 in Coho")
}

test "the books can be brought to any true count, and no fish or warning is lost on the way" (
  stocked: units.SomeCount,
  counted: units.SomeCount,
  weight: units.FishWeight,
) {
  // The tank is as small as will take the cohort, or has all the room that it could want.
  least = (i128(stocked) * weight.units + 999_999_999) / 1_000_000_000
  liters = each(least, i128(units.max_number))
  var desk = Desk.new()
  desk.session.resize((160, 24))
  _ = desk.press("tT1\t{liters}\t1000000\rnA\t{stocked}\t{units.grams_text(weight)}\rc{counted}\r")
  if counted < stocked { _ = desk.press("l\t\t{stocked - counted}\r") }
  if counted > stocked { _ = desk.press("f{counted - stocked}\r") }

  mass = i128(counted) * weight.units
  board = desk.board()
  expect board[0].starts_with("T1 {counted.with_commas()} {units.kilograms_text(mass)} / ")
  expect board[0].ends_with("OVER LIMIT") == (mass > liters * 1_000_000_000)
  expect not desk.is_highlighted(1)
}

test "the form for losses offers a write-off only once fish are missing" {
  var desk = Desk.with_coho(2)
  _ = desk.press("l")
  expect desk.dialog_text().contains("Deaths 0 Culls 0 Enter record")
  expect desk.press("\x1bc990\r")
    .contains("990 by count, so 10 missing. Count again, or write off under losses.")
  _ = desk.press("l")
  expect desk.dialog_text()
    .contains("Deaths 0 Culls 0 Write off as dead 0 of the 10 missing Enter record")
}
