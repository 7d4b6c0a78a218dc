// Which row is selected, after a jump, an entry or a reload.
import system { FakeDisk }
import ../model { CohortName, Model, Room, opening }
import ./helpers { Desk, Steps }

with Fs, Disk, FileInfo, FileControl = FakeDisk.new()

test "part of a label jumps to its tank or cohort" {
  var desk = Desk.stocked()
  _ = desk.press("tRaceway 7\t1000\t40\rnSteelhead 2026\t50\t2\r")
  expect desk.press("/t2\r").contains("Tank T2")
  expect desk.press("/stl26").contains("cohort in Raceway 7")
  expect desk.press("\r").contains("Cohort Steelhead 2026")
  expect desk.press("/rw7\r").contains("Tank Raceway 7")
  expect desk.press("/zz\r\x1b").contains("Tank Raceway 7")
}

test "a notice goes when the selection moves on" {
  var desk = Desk.stocked()
  expect desk.press("\x1b[Al").contains("Select a cohort first.")
  expect not desk.press("\x1b[B").contains("Select a cohort first.")
}

test "a cohort that leaves the board leaves its own tank selected" {
  var desk = Desk.stocked("Coho", grams: 2)
  _ = desk.press(
    each("xElk River\tall\r", "xElk River\t1000\r", "l1000\r", "sAll\t1000\t\tT2\r", "uyes\r")
  )
  expect desk.selection() == "Tank T1"
}

test "after the last truck, n and r act on the tank that was emptied" {
  (keys, done) =
    each(("nChum\t5\t1\r", "Stocked Chum (5 at 1 g) in T1"), ("ryes\r", "Retired tank T1"))
  expect Desk.stocked("Coho", grams: 2).press("xElk River\tall\r{keys}").contains(done)
}

test "after the last truck, the tank is selected even if it holds another cohort" {
  var desk = Desk.stocked("Coho", grams: 2)
  _ = desk.press("nSteelhead\t10\t1\r/coho\rxElk River\tall\r")
  expect desk.selection() == "Tank T1"
}

test "if a cohort's tank has gone too, the selection keeps its place" {
  var first = Desk.stocked("Coho", grams: 2)
  _ = first.press("tT3\t1000\t40\rtT4\t1000\t40\r")
  var second = Desk.new()
  _ = first.press("/coho\rxElk River\tall\r/t1\rryes\r")
  expect second.press("/coho\rl\r").contains("the file had changed")
  expect second.selection() == "Tank T3"
}

test "a reload doesn't move the selection to another cohort" {
  var first = Desk.stocked(), second = Desk.new()
  _ = second.press("/a\r")
  _ = first.press("uyes\r/t1\rnB\t500\t10\rnA\t900\t10\r")
  expect second.press("l5\r").contains("Not done")
  expect second.press("l5\r").contains("Losses in A: 5 dead")
}

test "a reload keeps the selection on its tank or cohort, however the file was rewritten" (
  order: [u8; 4],
  extra: Steps,
) {
  var second = Desk.new()
  seen = second.take_steps(opening, Model {})
  label = each("t1", "t2", "a", "b")
  _ = second.press("/{label}\r")
  (before, selected) = (second.selection(), second.selected_cohort())

  // The same tanks and cohorts are entered in another order, among other entries.
  Fs.files["ledger"] = []
  (tanks, cohorts) = ([0, 1].sorted_by(at => order[at]), [2, 3].sorted_by(at => order[at]))
  steps = tanks.map(at => opening[at]) + extra + cohorts.map(at => opening[at])
  var first = Desk.new()
  books = first.take_steps(steps + [:add_tank(:t3, Room { liters: 1, limit: 1 })], Model {})
  is_still_there = books.tanks.any((tank, _) => tank.name == label)
    or CohortName.all.any(name => name.name == label and books.is_open(name))

  expect second.press("tt4\t1\t1\r").contains("the file had changed")
  if is_still_there { expect second.selection() == before }
  second.expect_selection_to_follow(selected, seen, books)
}

// Random steps seldom remove the very cohort that another terminal has selected.
test "a reload selects the tank of a cohort that has left the board, whatever happened since" (
  steps: Steps,
  truck: model.LastTruck,
) {
  var first = Desk.new()
  seen = first.take_steps(opening, Model {})
  var second = Desk.new()
  name = each(CohortName.a, CohortName.b)
  books = first.take_steps([:ship_all(name, truck)] + steps, seen)
  expect second.press("/{name}\rl\r").contains("the file had changed")
  second.expect_selection_to_follow(name, seen, books)
}
