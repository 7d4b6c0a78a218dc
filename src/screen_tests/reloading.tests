// A board that's out of date, because another terminal has changed the file.
import system { FakeDisk }
import ../model { Model, Room, Step, opening }
import ../units
import ./helpers { Desk, Steps, keys_for }

with Fs, Disk, FileInfo, FileControl = FakeDisk.new()

test "a board that's out of date is reloaded, and records nothing" {
  var first = Desk.new(), second = Desk.new()
  _ = first.press("tT1\t1000\t40\r")
  expect second.press("tT2\t1000\t40\r").contains("the file had changed")
  expect second.state.book.entries == first.state.book.entries
  expect second.press("tT2\t1000\t40\r").contains("Added tank T2")
}

test "a board doesn't follow another terminal until a change is tried" {
  var first = Desk.stocked(), second = Desk.new()
  before = second.board()
  _ = first.press("l5\r")
  _ = second.press("/a\r" + each("", "h\x1b", "a\x1b", "l5\x1b", "mzz\x1b", "/zz\r\x1b"))
  expect second.board() == before
  expect second.press("l\r").contains("Not done") and second.board() == first.board()
}

test "a reload closes a dialog about a cohort that another terminal has undone" {
  var first = Desk.stocked(), second = Desk.new()
  _ = second.press("/a\r" + each("m", "l5", "sB\t5"))
  _ = first.press("uyes\r")
  expect second.press("\r").contains("Not done") and second.state.dialog is none
  expect second.board() == first.board()
}

test "a board that's out of date doesn't refuse what the file allows" {
  var first = Desk.stocked(), second = Desk.new()
  _ = first.press("m\r")
  expect second.press("/t1\rr").contains("the file had changed")
  expect second.press("ryes\r").contains("Retired tank T1")
}

test "a tank that another terminal stocks while the question is open isn't retired" {
  var first = Desk.stocked(), second = Desk.new()
  _ = second.press("/t2\rryes")
  _ = first.press("m\r")
  second.expect_refusal("\r", "the file had changed")
}

test "a move to a tank that another terminal has added reloads the board" {
  var first = Desk.with_coho(2), second = Desk.new()
  _ = first.press("tPond 2\t1000\t40\r")
  saved = copy Fs.files["ledger"]
  expect second.press("/coho\rmPond 2").contains("Nothing matches.")
  expect second.press("\r").contains("the file had changed") and Fs.files["ledger"] == saved
  expect second.board() == first.board() and second.selection() == "Cohort Coho"
  expect second.press("mPond 2\r").contains("Moved Coho to Pond 2")
  second.expect_refusal("mLake\r\r", "Nothing matches.")
}

test "whatever is typed for a move's tank, Enter reloads a board exactly when it's out of date" (
  typed: units.Label,
) {
  var first = Desk.stocked(), second = Desk.new()
  is_outdated = each(true, false)
  if is_outdated { _ = first.press("l5\r") }
  _ = second.press("/a\rm")
  second.session.send_event(:paste(typed))
  (before, saved) = (second.press(""), copy Fs.files["ledger"])
  after = second.press("\r")
  is_told = second.state.notice is some(:problem(text)) and text.contains("the file had changed")
  expect is_told == is_outdated
  if is_outdated or before.contains("Nothing matches.") { expect Fs.files["ledger"] == saved }
  if not is_outdated and before.contains("Nothing matches.") { expect after == before }
}

test "a blank weight isn't refused by a weight or a count that's out of date" {
  var first = Desk.stocked("Coho", t1_liters: 250), second = Desk.new()
  _ = first.press(each("w5\r", "l500\r"))
  second.expect_refusal("/coho\rsSmall\t500\t5\r", "the file had changed")
  expect second.press("sSmall\t500\t5\r").contains("Split from Coho")
}

test "whether kilograms make a fish isn't decided by a weight that's out of date" {
  var first = Desk.with_coho(8), second = Desk.new()
  _ = first.press("w2\r")
  expect second.press("/coho\rxElk River\t\t0.003\r").contains("the file had changed")
  expect second.press("xElk River\t\t0.003\r").contains("Shipped 2 fish")
}

test "all is neither shipped nor refused by counts that are out of date" {
  (seen, elsewhere, kilograms, fish) = each(
    ("", "l5\r", "", "2,995"),
    ("", "l1000\r", "0.001", "2,000"),
    ("c5\r", "c3000\r", "", "3,000"),
  )
  var first = Desk.new()
  _ = first.press("tT1\t1000\t40\rnCoho\t3000\t2\r{seen}")
  var second = Desk.new()
  _ = second.press("/coho\rxElk River\tall\t{kilograms}")
  _ = first.press(elsewhere)
  second.expect_refusal("\r", "the file had changed")
  expect second.press("xElk River\tall\t{kilograms}\r").contains("Shipped all {fish} fish")
}

test "whatever is tried on a board that's out of date, it's reloaded and the file is left alone" (
  elsewhere: Steps,
  tried: Step?,
) {
  var first = Desk.new()
  seen = first.take_steps(opening[..each(0, opening.size)], Model {})
  var second = Desk.new()
  _ = first.press("tt3\t1000\t20\r")
  added = seen.after(:add_tank(:t3, Room { liters: 1, limit: 20 }), first.today)
  books = first.take_steps(elsewhere, added else panic("t3 is free"))
  saved = copy Fs.files["ledger"]

  undoing = if seen.tanks.is_empty() { "u" } else { "uyes\r" }  // An empty ledger asks nothing.
  keys = if tried is some(step) { keys_for(step, seen) else return } else { undoing }
  expect second.enter(keys).contains("the file had changed") and Fs.files["ledger"] == saved
  second.expect_to_show(books)
}

test "a slip that doesn't depend on the board is pointed out before the board is reloaded" {
  var first = Desk.with_coho(2), second = Desk.new()
  _ = first.press("l5\r")
  screen = second.press("/coho\rlfive\r")
  expect screen.contains("Deaths: enter a whole number from 0 to 999,999,999.")
  expect second.board()[1].starts_with("Coho 1,000 ")
  expect second.press("\x153\r").contains("Not done, as the file had changed. It's now reloaded.")
  expect second.board()[1].starts_with("Coho 995 ")
}
