// Undo, and the question that it shares with retiring a tank.
import system { FakeDisk }
import ./helpers { Desk }

with Fs, Disk, FileInfo, FileControl = FakeDisk.new()

test "a slip can be undone, even after a restart" {
  var desk = Desk.stocked()
  before = desk.board()
  _ = desk.press(each("l1000\r", "c5\r", "w99\r", "m\r", "sB\t1000\r", "/t2\rryes\r"))

  var later = Desk.new()
  expect later.press("u").contains("Remove the last entry?")
  _ = later.press("\x1b")
  expect later.board() != before
  expect later.press("uyes\r").contains("Undone: ")
  expect later.board() == before and Desk.new().board() == before
}

test "an empty ledger has nothing to undo" {
  expect Desk.new().press("tT1\t1\t1\ruyes\ru").contains("There's nothing to undo.")
}

test "any answer but yes changes nothing, and leaves the question open" {
  (key, done) = each(("u", "Undone: Stocked A"), ("r", "Retired tank T2"))
  answer = each("", "y", "n", "u", "no", "ye", "yess", "y es", "yes no", "eyes", "yes.")
  var desk = Desk.stocked()
  expect desk.press("/t2\r{key}{answer}\r").contains("Type yes to go ahead.")
  expect desk.state.book.entries.size == 3 and Desk.new().state.book.entries.size == 3
  expect desk.press("\u{a0}yEs \r").contains(done)
}

test "Esc cancels a question, even after yes" {
  var desk = Desk.stocked()
  _ = desk.press("/t2\r{each("u", "r")}{each("", "yes")}\x1b\r")
  expect desk.state.dialog is none and Desk.new().state.book.entries.size == 3
}

test "the question names an entry that's longer than the screen" {
  var desk = Desk.stocked()
  children = List.filled_by(12, n => "class {n}{" of the small grade".repeat(7)}\t1")
  _ = desk.press("s{children.join("\t\t\t")}\r")
  screen = desk.press("u")
  expect screen.contains("2027-01-07  Split from A: class 0") and screen.contains("type yes")
  expect desk.press("\x1b[6~".repeat(3)).contains("any left at 10 g")
}

test "typing into a form that didn't open removes no entry" {
  _ = Desk.with_coho(2).press("l35\r")
  saved = copy Fs.files["ledger"]
  var desk = Desk.new()
  for keys in ["xQuarry Pond\t100\r", "xBuyer\t100\r", "xBuy\r", "uy\r"] {
    _ = desk.press("{keys}\x1b")
    expect Fs.files["ledger"] == saved and desk.board()[1].starts_with("Coho 965 ")
  }

  _ = desk.press("u YES \r")
  expect desk.board()[1].starts_with("Coho 1,000 ") and Desk.new().state.book.entries.size == 2
}

test "typing into a form that didn't open retires no tank" {
  _ = Desk.new().press("tT1\t1000\t40\rtT2\t1000\t40\rnCoho\t1000\t2\r")
  saved = copy Fs.files["ledger"]
  var desk = Desk.new()
  _ = desk.press("xElk River\t100\r\x1b")
  expect Fs.files["ledger"] == saved
  expect desk.press("r").contains("│ T1 ")
  expect desk.press("yes\r").contains("Retired tank T1")
  expect desk.press("/t2\rr").contains("T2 can't be retired") and desk.state.dialog is none
}
