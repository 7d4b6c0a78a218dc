// What the tests of the screen share.
import system { FakeDisk }
import time
import extra/term_ui as ui
import extra/tui
import ../app { App }
import ../book
import ../view

with Fs, Disk, FileInfo, FileControl = FakeDisk.new()

// A board, and the terminal that it's on. A Session runs the view with no real one.
pub data Desk { state: App, session: ui.Session, today: time.Date }

pub type Columns = Int where 40 <= it <= 160

pub fn Desk.new() -> Desk {
  Desk {
    state: App.new("ledger", book.load("ledger")),
    session: ui.Session.new((80, 24)),
    today: time.Date { year: 2027, month: 1, day: 7 },
  }
}

// T1 has the cohort, with 1,000 fish, which is selected. T2 is empty, and has 1,000 L. Both have a
// limit of 40 g/L, so 1,000 L may hold 40 kg.
pub fn Desk.stocked(
  cohort: Str = "A",
  grams: Int = 10,
  t1_liters: Int = 1000,
  has_t2: Bool = true,
) -> Desk {
  var desk = Desk.new()
  if has_t2 { _ = desk.press("tT2\t1000\t40\r") }
  _ = desk.press("tT1\t{t1_liters}\t40\rn{cohort}\t1000\t{grams}\r")
  desk
}

pub fn Desk.with_coho(grams: Int) -> Desk { Desk.stocked("Coho", grams, has_t2: false) }

// Types the keys, and returns the text on the screen.
pub fn Desk.press(edit self, keys: Str) -> Text { @frame_after(keys).text() }

pub fn Desk.frame_after(edit self, keys: Str) -> tui.Frame {
  @session.send_keys(keys, uses_alt: false)
  @session.render((edit provider) => with ui.View = edit provider {
    view.show(edit @state, @today)
  })
}

// Types the keys, and then leaves any dialog that a refusal has kept open.
pub fn Desk.enter(edit self, keys: Str) -> Text {
  screen = @press(keys)
  if @state.dialog is not none { _ = @press("\x1b") }
  screen
}

// Types the keys, and expects them to be refused for this reason, with the file left as it was.
pub fn Desk.expect_refusal(edit self, keys: Str, reason: Str) {
  saved = copy Fs.files["ledger"]
  expect @enter(keys).contains(reason) and Fs.files["ledger"] == saved
}

// Returns the board's lines, with one space between words.
pub fn Desk.board(edit self) -> List<Text> {
  @press("").lines()[2..2 + @state.rows.size].map(line => line.words().list().join(" "))
}

pub fn Desk.is_highlighted(edit self, row: Size) -> Bool {
  @frame_after("").runs()[2 + row].any(run => run.style.color is :yellow)
}

// Returns the heading of the selected row's details, without a cohort's family.
pub fn Desk.selection(edit self) -> Text {
  below = @press("")
    .lines()[2..]
    .first_where(line => line.starts_with("Tank ") or line.starts_with("Cohort "))
  (below else panic("nothing is selected")).cut(',').0.trim()
}

// Returns the lines that the open dialog shows, with a star before any that's highlighted. It
// leaves out the keys at the foot of the history and the report.
pub fn dialog_lines(frame: tui.Frame) -> List<Text> {
  var shown = List<Text>()
  runs = frame.runs()
  for at, line in frame.text().lines() {
    inside = line.split_text("│").get(1) else continue
    text = inside.replace("┃", "").replace("█", "").words().list().join(" ")
    if text.is_empty() or text.contains("Esc close") { continue }
    is_highlighted = runs[at].any(run => run.style.color is :yellow and run.text.contains(text))
    shown.push(if is_highlighted { "* {text}" } else { text })
  }

  shown
}

// Returns what the open dialog says, from its title on, with one space between words.
pub fn Desk.dialog_text(edit self) -> Text {
  frame = @frame_after("")
  title = (frame.text().cut_text("╭").1 else panic("no dialog is open")).cut_text("╮").0
  "{title.replace("─", "").trim()} {dialog_lines(frame).join(" ")}"
}

// Opens the report, reads it and closes it.
pub fn Desk.report(edit self) -> List<Text> {
  lines = dialog_lines(@frame_after("o"))
  _ = @press("\x1b")
  lines
}
