// Splitting and grading a cohort.
import system { FakeDisk }
import ./helpers { Desk, dialog_lines }

with Fs, Disk, FileInfo, FileControl = FakeDisk.new()

test "a cohort is graded into size classes" {
  var desk = Desk.stocked()
  expect desk.press("sA small\t300\t6\t\tA large\t200\t10\tt2")
    .contains("500 leave, and 500 stay in A.")
  screen = desk.press("\t\t\t\t\t12\r")
  expect screen.contains("Cohort A, parent of A small, A large")
  expect screen.contains("Start 1,000 = 500 live + 0 dead + 0 culled + 500 split off")
  expect desk.board() == [
    "T1 800 7.8 / 40.0 8 / 40 g/L █░░░░░░░░░",
    "A 500 6.0 12 g each losses due",
    "A small 300 1.8 6 g each losses due",
    "T2 200 2.0 / 40.0 2 / 40 g/L ░░░░░░░░░░",
    "A large 200 2.0 10 g each losses due",
  ]
}

test "a split's form leaves out missing fish, and a child names its parent" {
  var desk = Desk.stocked()
  expect desk.press("c980\rsB\t900").contains("900 leave, and 80 stay in A.")
  expect desk.press("\r/b\r").contains("Cohort B, split from A")
}

test "a split that's refused says why, and stays open" {
  (keys, reason) = each(
    ("", "A split needs at least one new cohort."),
    ("\t5", "Label: enter some printable text."),
    ("B\t5\t\t\t\t\t\tT2", "Label: enter some printable text."),
    ("B", "Fish: enter a whole number"),
    ("B\t1001", "1,001 leave, which is 1 too many."),
    ("B\t5\t\tT9", "There's no tank T9."),
    ("B\t1000\t41\tT2", "T2 would be at 41 g/L"),
  )
  var desk = Desk.stocked()
  expect desk.press("s{keys}\r").contains(reason)
  expect desk.state.dialog is not none and desk.state.rows.size == 3
}

test "a split can have more children than the screen has rows" {
  var desk = Desk.stocked()
  _ = desk.press("s" + List.filled_by(40, n => "class {n}\t25").join("\t\t\t") + "\r")
  expect desk.state.rows.size == 42
}

test "a long split still shows why it was refused" {
  screen =
    Desk.stocked().press("s" + List.filled_by(40, n => "class {n}\t26").join("\t\t\t") + "\r")
  expect screen.contains("A has only 1,000 fish.")
}

test "grading out the small fish needs the weight of the rest, so their tank isn't overfilled" {
  var desk = Desk.stocked("Coho", t1_liters: 250)
  saved = copy Fs.files["ledger"]
  expect desk.press("sSmall\t500\t5\tT2\r").contains("Grams each of the rest: enter a weight")
  expect Fs.files["ledger"] == saved
  _ = desk.press("15\r")
  expect desk.board()[0].starts_with("T1 500 7.5 / 10.0 ")
  expect desk.board()[2].starts_with("T2 500 2.5 / 40.0 ")
  desk.expect_refusal("nChum\t500\t10\r", "above its limit")
  expect desk.press("nChum\t250\t10\r").contains("Stocked Chum")
}

test "a child's blank weight is refused once another weight is new" {
  keys = each("Small\t500\t5\tT2\tLarge\t500", "Small\t400\t\tT2\t\t\t\t\t15")
  var desk = Desk.stocked("Coho", t1_liters: 250)
  desk.expect_refusal("s{keys}\r", "Grams each: enter a weight")
}

test "a split's weights are taken as typed, and a blank is the parent's if none is new" {
  (keys, tank, first_cohort) = each(
    ("Small\t400", "T1 1,000 10.0 /", "Coho 600 6.0 10 g"),
    ("Small\t400\t10.0", "T1 1,000 10.0 /", "Coho 600 6.0 10 g"),
    ("Small\t500\t5\t\t\t\t\t\t10", "T1 1,000 7.5 /", "Coho 500 5.0 10 g"),
    ("Small\t500\t5\t\tLarge\t500\t15", "T1 1,000 10.0 /", "Large 500 7.5 15 g"),
  )
  var desk = Desk.stocked("Coho", t1_liters: 250)
  _ = desk.press("s{keys}\r")
  expect desk.board()[0].starts_with(tank) and desk.board()[1].starts_with(first_cohort)
}

test "the cursor goes to the first blank weight, even one that's scrolled out of sight" {
  var desk = Desk.stocked("Coho", t1_liters: 250)
  rows = List.filled_by(20, n => "class {n}\t50\t{if n == 1 { "" } else { "5" }}")
  screen = desk.press("s{rows.join("\t\t")}\r")
  expect screen.contains("Grams each: enter a weight") and screen.contains("class 1 ")
  expect desk.press("7\r").contains("class 1 (50 at 7 g)")
}

test "a blank weight shows the parent's only while it stands for that" {
  var desk = Desk.stocked()
  lines = dialog_lines(desk.frame_after("sB\t5\t10.0\t\tC\t5"))
  expect lines.has("C 5 10 T1") and lines.has("Grams each of the rest 10")
  graded = dialog_lines(desk.frame_after("\t6"))
  expect graded.has("a size class grams T1") and graded.has("Grams each of the rest grams")
}

test "every blank weight stops showing the parent's as soon as the rest get a new one" {
  var desk = Desk.stocked()
  _ = desk.press("sB\t5" + "\t".repeat(7))
  expect dialog_lines(desk.frame_after("6")).has("B 5 grams T1")
}

test "an older file's split keeps the weight that was guessed for the rest" {
  _ = Desk.stocked("Coho", t1_liters: 250)
  Fs.files["ledger"].extend(
    `{"date":"2027-01-07","action":{"split":{"cohort":"Coho","children":[{"label":"Small",`
      + `"count":500,"grams":5.000,"tank":"T2"}],"rest_grams":10.000}}}`
  )
  board = Desk.new().board()
  expect board[0].starts_with("T1 500 5.0 / 10.0 ") and board[1].starts_with("Coho 500 5.0 10 g")
}

test "a row that has been cleared makes no child" {
  var desk = Desk.stocked("Coho")
  expect desk.press("sSmall\t100\t\t\tMid\t200\t\t\tLarge\t300\t\tt2")
    .contains("600 leave, and 400 stay in Coho.")
  (back, clear) = ("\x1b[Z", "\x15")
  expect desk.press(back.repeat(6) + clear + back + clear)
    .contains("400 leave, and 600 stay in Coho.")
  _ = desk.press("\r")
  expect desk.board() == [
    "T1 700 7.0 / 40.0 7 / 40 g/L █░░░░░░░░░",
    "Coho 600 6.0 10 g each losses due",
    "Small 100 1.0 10 g each losses due",
    "T2 300 3.0 / 40.0 3 / 40 g/L ░░░░░░░░░░",
    "Large 300 3.0 10 g each losses due",
  ]
}
