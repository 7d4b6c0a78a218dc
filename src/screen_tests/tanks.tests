// Adding, stocking and retiring a tank.
import system { FakeDisk }
import ./helpers { Desk }

with Fs, Disk, FileInfo, FileControl = FakeDisk.new()

test "a tank is added" {
  var desk = Desk.new()
  expect desk.press("tT1\t1000\t40\r").contains("Added tank T1: 1,000 L, up to 40 g/L")
  expect desk.state.rows.size == 1 and desk.state.dialog is none
}

test "a tank can be stocked up to its limit, and no further" {
  var desk = Desk.stocked()
  expect desk.press("nB\t1\t30000.001\r").contains("T1 would be at 41 g/L, above its limit of 40.")
  expect desk.press("\x1530000\r").contains("Stocked B (1 at 30000 g) in T1")
  expect desk.board()[0] == "T1 1,001 40.0 / 40.0 40 / 40 g/L ██████████"
}

test "a weight has to be a whole number of milligrams" {
  weight = each("", "0", "-1", "0.0005", "1.2345", "1,5", "1000000", "fat")
  expect Desk.stocked().press("nB\t5\t{weight}\r").contains("Mean weight: enter grams")
}

test "only an empty tank can be retired" {
  var desk = Desk.stocked()
  expect desk.press("r").contains("T1 can't be retired while it holds a cohort.")
  expect desk.press("\x1b[Bryes\r").contains("Retired tank T2") and desk.state.rows.size == 2
}

test "a cohort with no fish left leaves its tank" {
  var desk = Desk.stocked()
  _ = desk.press("l400\t600\r")
  expect desk.state.rows.size == 2 and desk.press("\x1b[Hryes\r").contains("Retired tank T1")
}

test "a retired tank's label can be used again, but not a closed cohort's" {
  var desk = Desk.new()
  expect desk.press("tT1\t1000\t40\rryes\rtt1\t500\t30\r")
    .contains("500 L, up to 30 g/L, holding 0 cohorts")
  expect desk.press("nCoho\t1000\t2\rxElk River\tall\r").contains("Shipped all 1,000 fish")
  desk.expect_refusal("ncoho\t10\t1\r", "The label coho is already in use.")
  expect desk.press("nChum\t10\t1\r/t1\r").lines().any(line => line.ends_with("holding 1 cohort"))
  expect desk.press("nPink\t10\t1\r/t1\r").contains("holding 2 cohorts")
}
