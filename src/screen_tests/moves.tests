// Moving a cohort to another tank.
import system { FakeDisk }
import ./helpers { Desk }

with Fs, Disk, FileInfo, FileControl = FakeDisk.new()

test "a cohort is moved, and stays selected" {
  var desk = Desk.stocked()
  expect desk.press("m").contains("would be 10 / 40 g/L")
  expect desk.press("\r").contains("Moved A to T2")
  expect desk.board()[1].starts_with("T2 1,000 10.0") and desk.state.selected == 2
}

test "a move's tank is chosen by typing or by the arrows" {
  var desk = Desk.stocked()
  _ = desk.press("tT3\t1000\t40\r\x1b[H\x1b[B")
  expect desk.press("m" + each("3", "\x1b[B", "\x1b[Bt3") + "\r").contains("Moved A to T3")
}

test "typing a cohort's own tank doesn't move it to one with a longer label" {
  var desk = Desk.stocked()
  _ = desk.press("tT10\t1000\t40\r/a\r")
  expect desk.press("mT1\r").contains("That cohort is already in T1.")
}

// Each of these is part of another, or has its letters in order.
const alike = ["T1", "T10", "T11", "T1 B", "AT1", "Trough 1", "1"]

test "a move to a label that's typed in full ends in that tank, whichever tanks are like it" {
  (home, wanted) = (each(alike), each(alike))
  var desk = Desk.new()
  for label in alike {
    _ = desk.press("t{label}\t1000\t40\r" + if label == home { "nCoho\t5\t5\r" } else { "" })
  }

  _ = desk.press("/coho\rm{wanted.lower_ascii()}\r")
  state = desk.state.book.ledger
  tank = state.placements.owner_of(state.find_cohort("Coho")) else panic("it's open")
  expect state.tanks.at(tank).label == wanted
}

test "a move that would overfill a tank is refused" {
  var desk = Desk.stocked()
  _ = desk.press("tT3\t249\t40\r\x1b[H\x1b[B")
  before = desk.board()
  expect desk.press("mt3").contains("no room")
  expect desk.press("\r").contains("T3 would be at 41 g/L, above its limit of 40.")
  _ = desk.press("\x1b")
  expect desk.board() == before
}

test "a move's preview counts the fish that are already there" {
  var desk = Desk.stocked()
  expect desk.press("/t2\rnB\t1000\t30.001\r/a\rm").contains("no room: would be 41 / 40 g/L")
}

test "a move needs a cohort, and a tank that matches" {
  expect Desk.new().press("m").contains("Select a cohort first.")
  expect Desk.stocked().press("mzz\r").contains("Nothing matches.")
}

test "a move lists the tanks in the board's order, with the cohort's own last" {
  var desk = Desk.stocked("Coho", grams: 2)
  _ = desk.press("tT10\t40\t40\r/coho\rm")
  expect desk.dialog_text()
    .contains("T2 would be 2 / 40 g/L T10 no room: would be 50 / 40 g/L T1 already here")
}
