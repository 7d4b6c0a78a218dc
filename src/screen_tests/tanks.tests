// Adding, stocking and retiring a tank.
import system { FakeDisk }
import ./helpers { Desk }

with Fs, Disk, FileInfo, FileControl = FakeDisk.new()

test "a tank is added" {
  var desk = Desk.new()
  expect desk.press("tT1\t1000\t40\r").contains("Added tank T1: 1,000 L, up to 40 g/L")
  expect desk.state.rows.size == 1 and desk.state.dialog is none
}

test "a tank can be stocked up to its limit, and no further" {
  var desk = Desk.stocked()
  expect desk.press("nB\t1\t30000.001\r").contains("T1 would be at 41 g/L, above its limit of 40.")
  expect desk.press("\x1530000\r").contains("Stocked B (1 at 30000 g) in T1")
  expect desk.board()[0] == "T1 1,001 40.0 / 40.0 40 / 40 g/L ██████████"
}

test "a weight has to be a whole number of milligrams" {
  weight = each("", "0", "-1", "0.0005", "1.2345", "1,5", "1000000", "fat")
  expect Desk.stocked().press("nB\t5\t{weight}\r").contains("Mean weight: enter grams")
}

test "only an empty tank can be retired" {
  var desk = Desk.stocked()
  expect desk.press("r").contains("T1 can't be retired while it holds a cohort.")
  expect desk.press("\x1b[Bryes\r").contains("Retired tank T2") and desk.state.rows.size == 2
}

test "a cohort with no fish left leaves its tank" {
  var desk = Desk.stocked()
  _ = desk.press("l400\t600\r")
  expect desk.state.rows.size == 2 and desk.press("\x1b[Hryes\r").contains("Retired tank T1")
}
