// A file that can't be written or read while the board is open.
import io
import system { FakeDisk }
import ./helpers { Desk }

with Fs, Disk, FileInfo, FileControl = FakeDisk.new()

test "an entry that can't be saved stays in its form, and off the board" {
  var desk = Desk.new()
  Fs.free_bytes = 0
  expect desk.press("tT1\t1000\t40\r").contains("Saving failed") and desk.state.rows.is_empty()
  Fs.free_bytes = 1 << 20
  expect desk.press("\r").contains("Added tank T1")
}

test "an undo that can't be saved says so, and the entry stays on the board" {
  var desk = Desk.stocked()
  Fs.free_bytes = 0
  expect desk.press("uyes\r").contains("Saving failed") and desk.state.rows.size == 3
  Fs.free_bytes = 1 << 20
  expect desk.press("\r").contains("Undone: Stocked A")
}

test "a file that's damaged while it's open is reported, and left alone" {
  var desk = Desk.stocked()
  Fs.files["ledger"] = copy "shopping list".bytes
  expect desk.press(each("l5\r", "uyes\r")).contains("The file has changed, and can't be read")
  expect Fs.files["ledger"] == "shopping list"
}

test "a file that was moved away isn't started afresh, and the entry is saved once it's back" {
  var desk = Desk.with_coho(2)
  io.rename("ledger", "elsewhere")
  expect desk.press("l5\r").contains("Saving failed") and not Fs.files.has("ledger")
  expect desk.state.dialog is some(:form(_)) and desk.board()[1].starts_with("Coho 1,000 ")
  io.rename("elsewhere", "ledger")
  _ = desk.press("\r")
  expect desk.board()[1].starts_with("Coho 995 ")
}
