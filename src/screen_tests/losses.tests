// A morning's deaths and culls, and when they're due.
import system { FakeDisk }
import time
import ./helpers { Desk }

with Fs, Disk, FileInfo, FileControl = FakeDisk.new()

test "deaths and culls come off the live count" {
  var desk = Desk.stocked()
  expect desk.press("l7\t3\r").contains("Start 1,000 = 990 live + 7 dead + 3 culled")
  expect desk.press("l990\t1\r").contains("A has only 990 fish.")
}

test "losses are due every day, even when there are none" {
  var desk = Desk.stocked()
  expect desk.press("l\r").contains("losses done")
  desk.today = time.Date { year: 2027, month: 1, day: 8 }
  expect desk.press("").contains("losses due")
}

test "losses that were recorded while the clock was ahead don't count for today" {
  var desk = Desk.stocked()
  today = desk.today
  desk.today = time.Date { year: 2099, month: 1, day: 7 }
  _ = desk.press("l\r")
  desk.today = today
  expect desk.press("").contains("1 due") and desk.board()[1].ends_with("losses due")
  expect desk.press("l\r").contains("losses done")
}

fn january(day: Int) -> time.Date { time.Date.of(2027, 1, day) else panic("that's in January") }

test "today's losses stay done after an entry that was made while the clock said yesterday" {
  var desk = Desk.with_coho(2)
  _ = desk.press("l5\r")
  desk.today = january(6)
  _ = desk.press("l1\r")

  desk = Desk.new()
  today = desk.press("/coho\r")
  expect today.contains("losses done") and not today.contains("due")
  expect today.contains("Losses were last recorded on 2027-01-07.")

  desk.today = january(8)
  tomorrow = desk.press("")
  expect tomorrow.contains("losses due") and tomorrow.contains("1 due")
  expect tomorrow.contains("Losses were last recorded on 2027-01-06.")
}
