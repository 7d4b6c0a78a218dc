import sim
import system { FakeDisk, FakeLog }
import time
import ./tank { Tank }
import ./units

with Fs, Disk, FileInfo, FileControl = FakeDisk.new()

const first_line =
  `{"date":"2027-01-07","action":{"add_tank":{"label":"T1","liters":100,"limit":40}}}`

fn new_tank(label: units.Label) -> Entry {
  date = time.Date { year: 2027, month: 1, day: 7 }
  Entry { date, action: :add_tank(Tank { label, liters: 100, limit: 40 }) }
}

test "an entry is saved as a line, and read back" {
  _ = load("ledger").record("ledger", new_tank("T1"))
  expect Fs.files["ledger"] == "{first_line}\n"
  expect load("ledger").entries == [new_tank("T1")]
}

test "a file with blank lines or no last newline can be added to" {
  Fs.files["ledger"] = concat(["\r\n", first_line, each("", "\r\n", "\n\n")])
  _ = load("ledger").record("ledger", new_tank("T2"))
  expect load("ledger").entries == [new_tank("T1"), new_tank("T2")]
}

test "a line that's damaged or breaks a rule is reported" {
  second = first_line.replace("T1", "T2")
  bad = each(first_line, "fish", second.replace("100", "0"), second.replace("}}}", `}},"by":"Al"}`))
  expect parse("{first_line}\n{bad}\n") fails BadLine { number: 2, .. }
}

test "blank lines count toward a bad line's number" {
  bad = each(first_line, "fish")
  expect parse("\n{first_line}\n\n{bad}\n") fails BadLine { number: 4, .. }
}

test "a file that was edited by hand is noticed, even if its size is the same" {
  book = load("ledger").record("ledger", new_tank("T1"))
  edited = "{first_line.replace("T1", "T7")}\n"
  Fs.files["ledger"] = copy edited.bytes
  expect book.record("ledger", new_tank("T2")) fails Outdated {}
  expect Fs.files["ledger"] == edited
}

test "another terminal's entry isn't overwritten" {
  stale = load("ledger")
  _ = load("ledger").record("ledger", new_tank("T1"))
  expect stale.record("ledger", new_tank("T2")) fails Outdated {}
  expect load("ledger").entries == [new_tank("T1")]
}

test "a file that has vanished isn't started afresh" {
  book = load("ledger").record("ledger", new_tank("T1"))
  io.remove("ledger")
  expect book.record("ledger", new_tank("T2")) fails io.Error { reason: :missing, .. }
}

test "whatever fails, the file is whole and has every entry that was accepted"
    with Log = FakeLog.new() {
  simulate(() => sim.with_crashes(() => {
    for label in ["T1", "T2", "T3"] {
      entry = new_tank(units.Label.of(label) else panic("that's a label"))
      _ = load("ledger").record("ledger", entry) catch _ { continue }
      Log.line(system.unquoted_line(label))  // The log lists the entries that were accepted.
    }
  }))

  Disk.restart(Sim.below(9))  // The power fails.
  saved = load("ledger").entries
  expect Log.lines.all(line => saved.any(entry => entry.action.describe().contains(line)))
}

test "undo removes the last entry, and no other" {
  Fs.files["ledger"] =
    concat([first_line, "\n", first_line.replace("T1", "T2"), each("", "\n", "\r\n \n")])
  book = load("ledger").undo("ledger")
  expect book.entries == [new_tank("T1")] and Fs.files["ledger"] == "{first_line}\n"
  expect book.undo("ledger").entries.is_empty() and Fs.files["ledger"].is_empty()
}

test "undo doesn't remove another terminal's entry" {
  stale = load("ledger").record("ledger", new_tank("T1"))
  _ = stale.record("ledger", new_tank("T2"))
  expect stale.undo("ledger") fails Outdated {}
}

// The built program wrote this file, which has every kind of entry but found fish and shipments. It
// must always load.
const sample: [u8] = embed "samples/hatchery.jsonl"

test "a real file adds up to what was typed" {
  Fs.files["ledger"] = copy sample
  state = load("ledger").ledger
  parent = state.cohorts.at(state.find_cohort("Steelhead 26"))
  expect (parent.live, parent.counted, parent.dead, parent.culled, parent.passed)
    == (19_945, 19_940, 50, 5, 5000)
  expect state.biomass(state.find_tank("Raceway 1")) == 19_945 * 13_500
  expect state.biomass(state.find_tank("Étang")) == 4000 * 8250 + 1000 * 20_000
  expect state.find_tank("Old") fails Refusal.no_such_tank(_)
}

test "found fish are saved in a form that must always load" {
  added = [
    `{"date":"2027-01-08","action":{"count":{"cohort":"Small","counted":4010}}}`,
    `{"date":"2027-01-08","action":{"add_found":{"cohort":"Small","count":4}}}`,
  ]
  Fs.files["ledger"] = concat([sample, added.join("\n")])
  state = load("ledger").ledger
  small = state.cohorts.at(state.find_cohort("Small"))
  expect (small.start, small.found, small.live, small.counted) == (4004, 4, 4004, 4010)
}

test "shipments are saved in a form that must always load" {
  added = [
    `{"cohort":"Small","to":"Elk River","amount":{"fish":400},"grams":8.250}`,
    `{"cohort":"Small","to":"Mill Pond","amount":{"kilograms":1.004},"grams":8.000}`,
  ].map(shipping => `{"date":"2027-01-08","action":{"ship":?}}`.replace("?", shipping))
  Fs.files["ledger"] = concat([sample, added.join("\n")])
  state = load("ledger").ledger
  small = state.cohorts.at(state.find_cohort("Small"))
  expect (small.live, small.counted, small.shipped) == (3474, 3474, 526)
}

test "shipments of all are saved in a form that must always load" {
  added = [
    `{"cohort":"Small","to":"Elk River","fish":4000,"weight":{"kilograms":33.100}}`,
    `{"cohort":"Large","to":"Mill Pond","fish":1000,"weight":{"grams_each":20.500}}`,
  ].map(last => `{"date":"2027-01-08","action":{"ship_all":?}}`.replace("?", last))
  Fs.files["ledger"] = concat([sample, added.join("\n")])
  book = load("ledger")
  expect book.entries.last_items(2).map(entry => entry.action.describe()) == [
    "Shipped all 4,000 fish (33.1 kg) from Small to Elk River, loaded as 33.1 kg at 8.275 g",
    "Shipped all 1,000 fish (20.5 kg) from Large to Mill Pond, at 20.5 g",
  ]
  expect book.ledger.biomass(book.ledger.find_tank("Étang")) == 0
}

test "a line that ships all of a cohort breaks a rule if it has another number of fish" {
  last = `{"cohort":"Small","to":"Elk River","fish":3999,"weight":{"kilograms":33.100}}`
  line = `{"date":"2027-01-08","action":{"ship_all":?}}`.replace("?", last)
  expect parse(concat([sample, line])) fails BadLine { reason: "All of Small is 4,000 fish.", .. }
}
