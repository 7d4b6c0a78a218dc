// A cohort's history, and the list of every entry.
import system { FakeDisk }
import ./helpers { Desk, dialog_lines }

with Fs, Disk, FileInfo, FileControl = FakeDisk.new()

test "a cohort's history has its own entries, and the whole ledger's has them all" {
  var desk = Desk.stocked()
  _ = desk.press("l7\rsB\t993\r/b\rc990\r")
  history = desk.press("h")
  expect history.contains("2027-01-07  Split from A: B (993 at 10 g) in T1")
  expect history.contains("Counted 990 in B") and not history.contains("Losses in A")
  expect desk.press("\x1ba").contains("Losses in A: 7 dead, 0 culled")
}

test "the history has the weight that a split gave the fish that stay" {
  var desk = Desk.stocked()
  _ = desk.press("sB\t300\t10\t\t\t\t\t\t12.5\r")
  expect desk.press("h").contains("12.5 g")
}

test "a cohort's history has every kind of entry about it, however its label was written" {
  _ = Desk.stocked().press("m\rw11.5\rc990\rl1\t2\t3\r")
  Fs.files["ledger"] = Fs.files["ledger"].replace(`"cohort":"A"`, `"cohort":"a"`)
  history = Desk.new().press("/a\rh")
  expect history.contains("Stocked A (1,000 at 10 g) in T1") and history.contains("Moved a to T2")
  expect history.contains("Weighed a at 11.5 g") and history.contains("Counted 990 in a")
  expect history.contains("Losses in a: 1 dead, 2 culled, 3 missing written off")
}

test "the history has a shipment's fish, kilograms and destination" {
  var desk = Desk.with_coho(8)
  desk.session.resize((120, 24))
  history = desk.press("xElk River\t400\rxMill  Pond\t\t1.004\rh")
  expect history.contains("2027-01-07  Shipped 400 fish (3.2 kg) from Coho to Elk River, at 8 g")
  expect history.contains("126 fish (1.1 kg) from Coho to Mill Pond, loaded as 1.004 kg at 8 g")
}

test "a destination with a cohort's label has nothing to do with that cohort" {
  var desk = Desk.with_coho(2)
  expect desk.press("nChum\t10\t1\rxCoho\t5\r").contains("Shipped 5 fish")
  expect not desk.press("/coho\rh").contains("Shipped")
}

test "a long history opens at its end, and Home goes to its start" {
  var desk = Desk.with_coho(2)
  _ = desk.press(List.filled_by(30, n => "l{n + 1}\r").join("") + "h")
  opened = desk.dialog_text()
  expect opened.starts_with("History of Coho") and opened.contains("Losses in Coho: 30 dead")
  expect not opened.contains("Stocked")
  expect dialog_lines(desk.frame_after("\x1b[H"))[0]
    == "2027-01-07 Stocked Coho (1,000 at 2 g) in T1"
}
