// What holds whatever keys are pressed.
import system { FakeDisk }
import extra/tui
import ./helpers { Desk }

with Fs, Disk, FileInfo, FileControl = FakeDisk.new()

const keystrokes = [
  "l", "c", "w", "m", "s", "h", "n", "t", "r", "/", "a", "u", "uyes\r", "5", "1000", "999999999",
  "B", "T2", "é", "\t", "\r", "\r", "\x1b", "\x1b[A", "\x1b[B", "\x7f", "sB\t400\r", "nC\t9\t9\r",
  "f", "c1010\r", "x", "xB\t400\r", "xB\t\t5\r", "o", "all", "xB\tall\r", "xB\tall\t5\r", "ryes\r",
]

type Choices = List<u8> where it.size <= 300

test "whatever is typed, at any size, the board matches the file" (
  choices: Choices,
  columns: u8,
  rows: u8,
) {
  var desk = Desk.stocked()
  desk.session.resize((columns % 100, rows % 30))
  for choice in choices { _ = desk.press(keystrokes[choice % keystrokes.size]) }
  restarted = Desk.new()
  expect desk.state.book.entries == restarted.state.book.entries
    and desk.state.rows == restarted.state.rows
}

// A key or a click that the screen is listening for, or any key or paste at all.
type Press = listened_for(u8) | key(tui.Key, tui.Mods) | paste(Text)

type Presses = List<Press> where it.size <= 20

test "only Enter changes the file, and stray keys lose neither an entry nor a tank" (
  presses: Presses,
) {
  var desk = Desk.stocked()
  _ = desk.press(each("", "/t2\r") + each("", "u", "r"))
  expect Desk.new().state.book.entries.size == 3
  for press in presses {
    (saved, tanks) = (copy Fs.files["ledger"], desk.state.rows.count(row => row.cohort is none))
    listened_for = desk.session.active_events()
    event: tui.Event = match press {
      :listened_for(pick) => listened_for[pick % listened_for.size]
      :key(key, mods) => :key(key, mods)
      :paste(text) => :paste(text)
    }

    has_typed_yes = desk.press("").lower_ascii().replace("type yes", "").contains("yes")
    desk.session.send_event(copy event)
    _ = desk.press("")
    if event is not :key(:enter, _) { expect Fs.files["ledger"] == saved }
    if not has_typed_yes {
      expect Fs.files["ledger"].starts_with(saved)
      expect desk.state.rows.count(row => row.cohort is none) >= tanks
    }
  }
}
