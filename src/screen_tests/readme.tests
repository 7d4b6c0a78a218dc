// Types the first session just as README.md gives it.
import system { FakeDisk }
import ./helpers { Desk }

with Fs, Disk, FileInfo, FileControl = FakeDisk.new()

const readme: [u8] = embed "../../README.md"

// Returns what follows the first mark, up to any second one.
fn after(text: Str, mark: Str) -> Str { text.split_text(mark).get(1) else panic("it's missing") }

fn section(title: Str) -> Text {
  after(readme.utf8_lossy(), "## {title}\n").cut_text("\n## ").0
}

// What's in backticks is typed, and the words between them are the names of keys.
fn keys_in(cell: Str) -> Text {
  var keys = ""
  for at, part in cell.split('`').list() {
    keys.add(
      if at % 2 == 1 { part } else { part.trim().replace("Tab", "\t").replace("Enter", "\r") }
    )
  }

  keys
}

test "the first session gives the screen and the report that README.md shows" {
  var desk = Desk.new()
  session = section("A first session")
  for step in session.lines().filter(line => line.starts_with("| `")) {
    _ = desk.press(keys_in(after(step, "|")))
  }

  shown = desk.press("").lines().map(line => Text(line.trim_end()))
  expect shown == after(session, "```\n").lines().map(line => Text(line))
  expect desk.report().map(line => Text(line.trim_prefix("* ")))
    == after(section("Lots"), "```\n").lines().map(line => Text(line.trim()))
  expect not desk.press("l\t\t15\r").contains("unbalanced")
}
