import system { FakeDisk }
import ./model { CohortName, Fish, Model, Room, Step, TankName, Weight, opening }
import ./screen_tests/helpers { Columns, Desk, Steps, dialog_lines, expected_report, keys_for }
import ./units

with Fs, Disk, FileInfo, FileControl = FakeDisk.new()

test "an entry that can't be saved stays in its form, and off the board" {
  var desk = Desk.new()
  Fs.free_bytes = 0
  expect desk.press("tT1\t1000\t40\r").contains("Saving failed") and desk.state.rows.is_empty()
  Fs.free_bytes = 1 << 20
  expect desk.press("\r").contains("Added tank T1")
}

test "a board that's out of date is reloaded, and records nothing" {
  var first = Desk.new(), second = Desk.new()
  _ = first.press("tT1\t1000\t40\r")
  expect second.press("tT2\t1000\t40\r").contains("the file had changed")
  expect second.state.book.entries == first.state.book.entries
  expect second.press("tT2\t1000\t40\r").contains("Added tank T2")
}

test "whether kilograms make a fish isn't decided by a weight that's out of date" {
  var first = Desk.with_coho(8), second = Desk.new()
  _ = first.press("w2\r")
  expect second.press("/coho\rxElk River\t\t0.003\r").contains("the file had changed")
  expect second.press("xElk River\t\t0.003\r").contains("Shipped 2 fish")
}

test "a blank weight isn't refused by a weight or a count that's out of date" {
  var first = Desk.stocked("Coho", t1_liters: 250), second = Desk.new()
  _ = first.press(each("w5\r", "l500\r"))
  second.expect_refusal("/coho\rsSmall\t500\t5\r", "the file had changed")
  expect second.press("sSmall\t500\t5\r").contains("Split from Coho")
}

test "part of a label jumps to its tank or cohort" {
  var desk = Desk.stocked()
  _ = desk.press("tRaceway 7\t1000\t40\rnSteelhead 2026\t50\t2\r")
  expect desk.press("/t2\r").contains("Tank T2")
  expect desk.press("/stl26").contains("cohort in Raceway 7")
  expect desk.press("\r").contains("Cohort Steelhead 2026")
  expect desk.press("/rw7\r").contains("Tank Raceway 7")
  expect desk.press("/zz\r\x1b").contains("Tank Raceway 7")
}

test "a tank that another terminal stocks while the question is open isn't retired" {
  var first = Desk.stocked(), second = Desk.new()
  _ = second.press("/t2\rryes")
  _ = first.press("m\r")
  second.expect_refusal("\r", "the file had changed")
}

test "an undo that can't be saved says so, and the entry stays on the board" {
  var desk = Desk.stocked()
  Fs.free_bytes = 0
  expect desk.press("uyes\r").contains("Saving failed") and desk.state.rows.size == 3
  Fs.free_bytes = 1 << 20
  expect desk.press("\r").contains("Undone: Stocked A")
}

test "a reload closes a dialog about a cohort that another terminal has undone" {
  var first = Desk.stocked(), second = Desk.new()
  _ = second.press("/a\r" + each("m", "l5", "sB\t5"))
  _ = first.press("uyes\r")
  expect second.press("\r").contains("Not done") and second.state.dialog is none
  expect second.board() == first.board()
}

test "a reload doesn't move the selection to another cohort" {
  var first = Desk.stocked(), second = Desk.new()
  _ = second.press("/a\r")
  _ = first.press("uyes\r/t1\rnB\t500\t10\rnA\t900\t10\r")
  expect second.press("l5\r").contains("Not done")
  expect second.press("l5\r").contains("Losses in A: 5 dead")
}

test "a board that's out of date doesn't refuse what the file allows" {
  var first = Desk.stocked(), second = Desk.new()
  _ = first.press("m\r")
  expect second.press("/t1\rr").contains("the file had changed")
  expect second.press("ryes\r").contains("Retired tank T1")
}

test "a move to a tank that another terminal has added reloads the board" {
  var first = Desk.with_coho(2), second = Desk.new()
  _ = first.press("tPond 2\t1000\t40\r")
  saved = copy Fs.files["ledger"]
  expect second.press("/coho\rmPond 2").contains("Nothing matches.")
  expect second.press("\r").contains("the file had changed") and Fs.files["ledger"] == saved
  expect second.board() == first.board() and second.selection() == "Cohort Coho"
  expect second.press("mPond 2\r").contains("Moved Coho to Pond 2")
  second.expect_refusal("mLake\r\r", "Nothing matches.")
}

test "a board doesn't follow another terminal until a change is tried" {
  var first = Desk.stocked(), second = Desk.new()
  before = second.board()
  _ = first.press("l5\r")
  _ = second.press("/a\r" + each("", "h\x1b", "a\x1b", "l5\x1b", "mzz\x1b", "/zz\r\x1b"))
  expect second.board() == before
  expect second.press("l\r").contains("Not done") and second.board() == first.board()
}

test "all is neither shipped nor refused by counts that are out of date" {
  (seen, elsewhere, kilograms, fish) = each(
    ("", "l5\r", "", "2,995"),
    ("", "l1000\r", "0.001", "2,000"),
    ("c5\r", "c3000\r", "", "3,000"),
  )
  var first = Desk.new()
  _ = first.press("tT1\t1000\t40\rnCoho\t3000\t2\r{seen}")
  var second = Desk.new()
  _ = second.press("/coho\rxElk River\tall\t{kilograms}")
  _ = first.press(elsewhere)
  second.expect_refusal("\r", "the file had changed")
  expect second.press("xElk River\tall\t{kilograms}\r").contains("Shipped all {fish} fish")
}

const keystrokes = [
  "l", "c", "w", "m", "s", "h", "n", "t", "r", "/", "a", "u", "uyes\r", "5", "1000", "999999999",
  "B", "T2", "é", "\t", "\r", "\r", "\x1b", "\x1b[A", "\x1b[B", "\x7f", "sB\t400\r", "nC\t9\t9\r",
  "f", "c1010\r", "x", "xB\t400\r", "xB\t\t5\r", "o", "all", "xB\tall\r", "xB\tall\t5\r", "ryes\r",
]

type Choices = List<u8> where it.size <= 300

test "whatever is typed, at any size, the board matches the file" (
  choices: Choices,
  columns: u8,
  rows: u8,
) {
  var desk = Desk.stocked()
  desk.session.resize((columns % 100, rows % 30))
  for choice in choices { _ = desk.press(keystrokes[choice % keystrokes.size]) }
  restarted = Desk.new()
  expect desk.state.book.entries == restarted.state.book.entries
    and desk.state.rows == restarted.state.rows
}

// A key or a click that the screen is listening for, or any key or paste at all.
type Press = listened_for(u8) | key(tui.Key, tui.Mods) | paste(Text)
type Presses = List<Press> where it.size <= 20

test "only Enter changes the file, and stray keys lose neither an entry nor a tank" (
  presses: Presses,
) {
  var desk = Desk.stocked()
  _ = desk.press(each("", "/t2\r") + each("", "u", "r"))
  expect Desk.new().state.book.entries.size == 3
  for press in presses {
    (saved, tanks) = (copy Fs.files["ledger"], desk.state.rows.count(row => row.cohort is none))
    listened_for = desk.session.active_events()
    event: tui.Event = match press {
      :listened_for(pick) => listened_for[pick % listened_for.size]
      :key(key, mods) => :key(key, mods)
      :paste(text) => :paste(text)
    }

    has_typed_yes = desk.press("").lower_ascii().replace("type yes", "").contains("yes")
    desk.session.send_event(copy event)
    _ = desk.press("")
    if event is not :key(:enter, _) { expect Fs.files["ledger"] == saved }
    if not has_typed_yes {
      expect Fs.files["ledger"].starts_with(saved)
      expect desk.state.rows.count(row => row.cohort is none) >= tanks
    }
  }
}

test "a file that's damaged while it's open is reported, and left alone" {
  var desk = Desk.stocked()
  Fs.files["ledger"] = copy "shopping list".bytes
  expect desk.press(each("l5\r", "uyes\r")).contains("The file has changed, and can't be read")
  expect Fs.files["ledger"] == "shopping list"
}

test "a notice goes when the selection moves on" {
  var desk = Desk.stocked()
  expect desk.press("\x1b[Al").contains("Select a cohort first.")
  expect not desk.press("\x1b[B").contains("Select a cohort first.")
}

type Chore = enter(Step) | undo | restart | next_day | previous_day
type Chores = List<Chore> where it.size <= 20

fn expect_board_follows_model(chores: [Chore]) {
  var desk = Desk.new(), books = Model {}, earlier = List<Model>()
  for chore in opening.map(step => Chore.enter(step)) + chores + [:restart] {
    match chore {
      :enter(step) => {
        // Any jump is typed first, to see what's selected when the entry is made.
        keys = keys_for(step, books) else continue
        jump_size = if keys.starts_with("/") { keys.find_or_end('\r') + 1 } else { 0 }
        _ = desk.press(keys[..jump_size])
        (selected, before) = (desk.selected_cohort(), copy books)
        _ = desk.enter(keys[jump_size..])
        if books.after(step, desk.today) is some(next) { earlier.push(replace(edit books, next)) }
        if step is :add_tank(tank, _) and not before.tanks.has(tank) {
          expect desk.selection() == "Tank {tank}"
        } else {
          desk.expect_selection_to_follow(selected, before, books)
        }
      }
      :undo => {
        (selected, before) = (desk.selected_cohort(), copy books)
        _ = desk.press("uyes\r")
        books = earlier.pop() else books
        desk.expect_selection_to_follow(selected, before, books)
      }
      :restart => desk = Desk { ..Desk.new(), today: desk.today }
      :next_day => desk.today = desk.today.plus_days(1) else panic("no test is that long")
      :previous_day => desk.today = desk.today.plus_days(-1) else panic("no test is that long")
    }

    expect desk.state.book.entries.size == earlier.size
    desk.expect_to_show(books)
  }

  desk.session.resize((80, 60))  // This is tall enough that nothing has to be scrolled to.
  expect desk.report() == expected_report(books)
}

test "the board shows what the model has, through undos, restarts and new days" (chores: Chores) {
  expect_board_follows_model(chores)
}

type Morning = losses_in_a | losses_in_b | forward | back | undo
type Mornings = List<Morning> where it.size <= 12

// Random chores seldom record one cohort's losses twice, with the clock moved in between.
test "the board shows whose losses are done, however the clock has moved" (mornings: Mornings) {
  expect_board_follows_model(mornings.map(morning => match morning {
    :losses_in_a => Chore.enter(:lose(:a, 0, 0, 0))
    :losses_in_b => Chore.enter(:lose(:b, 0, 0, 0))
    :forward => Chore.next_day
    :back => Chore.previous_day
    :undo => Chore.undo
  }))
}

// Random steps seldom have this much wrong at once.
test "the board follows the model through a bad week" {
  (light, heavy) = (Weight { grams: 1 }, Weight { grams: 6, offset: :over })
  expect_board_follows_model([
    :enter(:add_tank(:t3, Room { liters: 1, limit: 25 })),
    :enter(
      :split(:b, [Fish { name: :c, count: 1, weight: Weight { grams: 3 }, tank: :t2 }], Weight {
        grams: 3,
      })
    ),
    :enter(:lose(:a, 1, 0, 0)),
    :enter(:lose(:a, 1, 0, 0)),
    :restart,
    :enter(:count(:a, 2)),
    :enter(:count(:b, 4)),
    :enter(:weigh(:b, heavy)),
    :next_day,
    :enter(:move(:a, :t3)),
    :enter(:split(:a, [Fish { name: :d, count: 1, weight: light, tank: :t1 }], heavy)),
    :enter(:lose(:c, 0, 0, 0)),
    :enter(:lose(:a, 0, 1, 1)),
    :undo,
    :undo,
    :enter(:lose(:a, 1, 0, 2)),
    :enter(:retire(:t3)),
  ])
}

// Random steps seldom count more fish than the books have, and then find some of them.
test "the board follows the model as fish are found in a parent and its child" {
  weight = Weight { grams: 3 }
  expect_board_follows_model([
    :enter(:split(:b, [Fish { name: :c, count: 2, weight, tank: :t2 }], weight)),
    :enter(:count(:b, 4)),
    :enter(:count(:c, 4)),
    :enter(:lose(:b, 2, 0, 0)),
    :enter(:add_found(:c, 3)),
    :enter(:add_found(:c, 1)),
    :enter(:add_found(:b, 2)),
    :next_day,
    :enter(:split(:c, [Fish { name: :d, count: 3, weight, tank: :t2 }], weight)),
    :enter(:add_found(:c, 1)),
    :undo,
  ])
}

test "the board and the report follow the model through several generations" (
  trucks: [model.Truck; 5],
) {
  steps = model.generations(trucks)[opening.size..].map(step => Chore.enter(step))
  expect_board_follows_model(steps + [:undo])
}

// Random steps seldom empty a cohort that has been through this much. D is unbalanced at first.
test "the board and the report follow the model as each generation's last truck leaves" (
  trucks: [model.LastTruck; 5],
) {
  weight = Weight { grams: 2 }
  expect_board_follows_model([
    :enter(:split(:a, [Fish { name: :d, count: 4, weight, tank: :t1 }], weight)),
    :enter(:split(:d, [Fish { name: :c, count: 2, weight, tank: :t2 }], weight)),
    :enter(:lose(:a, 1, 0, 0)),
    :enter(:count(:d, 3)),
    :enter(:ship_all(:d, trucks[0])),
    :enter(:add_found(:d, 1)),
    :enter(:ship_all(:d, trucks[1])),
    :enter(:ship_all(:a, trucks[2])),
    :restart,
    :undo,
    :enter(:ship_all(:c, trucks[3])),
    :enter(:ship_all(:a, trucks[4])),
    :enter(:retire(:t1)),
  ])
}

test "whatever is tried on a board that's out of date, it's reloaded and the file is left alone" (
  elsewhere: Steps,
  tried: Step?,
) {
  var first = Desk.new()
  seen = first.take_steps(opening[..each(0, opening.size)], Model {})
  var second = Desk.new()
  _ = first.press("tt3\t1000\t20\r")
  added = seen.after(:add_tank(:t3, Room { liters: 1, limit: 20 }), first.today)
  books = first.take_steps(elsewhere, added else panic("t3 is free"))
  saved = copy Fs.files["ledger"]

  undoing = if seen.tanks.is_empty() { "u" } else { "uyes\r" }  // An empty ledger asks nothing.
  keys = if tried is some(step) { keys_for(step, seen) else return } else { undoing }
  expect second.enter(keys).contains("the file had changed") and Fs.files["ledger"] == saved
  second.expect_to_show(books)
}

test "whatever is typed for a move's tank, Enter reloads a board exactly when it's out of date" (
  typed: units.Label,
) {
  var first = Desk.stocked(), second = Desk.new()
  is_outdated = each(true, false)
  if is_outdated { _ = first.press("l5\r") }
  _ = second.press("/a\rm")
  second.session.send_event(:paste(typed))
  (before, saved) = (second.press(""), copy Fs.files["ledger"])
  after = second.press("\r")
  is_told = second.state.notice is some(:problem(text)) and text.contains("the file had changed")
  expect is_told == is_outdated
  if is_outdated or before.contains("Nothing matches.") { expect Fs.files["ledger"] == saved }
  if not is_outdated and before.contains("Nothing matches.") { expect after == before }
}

test "a reload keeps the selection on its tank or cohort, however the file was rewritten" (
  order: [u8; 4],
  extra: Steps,
) {
  var second = Desk.new()
  seen = second.take_steps(opening, Model {})
  label = each("t1", "t2", "a", "b")
  _ = second.press("/{label}\r")
  (before, selected) = (second.selection(), second.selected_cohort())

  // The same tanks and cohorts are entered in another order, among other entries.
  Fs.files["ledger"] = []
  (tanks, cohorts) = ([0, 1].sorted_by(at => order[at]), [2, 3].sorted_by(at => order[at]))
  steps = tanks.map(at => opening[at]) + extra + cohorts.map(at => opening[at])
  var first = Desk.new()
  books = first.take_steps(steps + [:add_tank(:t3, Room { liters: 1, limit: 1 })], Model {})
  is_still_there = books.tanks.any((tank, _) => tank.name == label)
    or CohortName.all.any(name => name.name == label and books.is_open(name))

  expect second.press("tt4\t1\t1\r").contains("the file had changed")
  if is_still_there { expect second.selection() == before }
  second.expect_selection_to_follow(selected, seen, books)
}

// Random steps seldom remove the very cohort that another terminal has selected.
test "a reload selects the tank of a cohort that has left the board, whatever happened since" (
  steps: Steps,
  truck: model.LastTruck,
) {
  var first = Desk.new()
  seen = first.take_steps(opening, Model {})
  var second = Desk.new()
  name = each(CohortName.a, CohortName.b)
  books = first.take_steps([:ship_all(name, truck)] + steps, seen)
  expect second.press("/{name}\rl\r").contains("the file had changed")
  second.expect_selection_to_follow(name, seen, books)
}

test "a cohort that leaves the board leaves its own tank selected" {
  var desk = Desk.stocked("Coho", grams: 2)
  _ = desk.press(
    each("xElk River\tall\r", "xElk River\t1000\r", "l1000\r", "sAll\t1000\t\tT2\r", "uyes\r")
  )
  expect desk.selection() == "Tank T1"
}

test "after the last truck, n and r act on the tank that was emptied" {
  (keys, done) =
    each(("nChum\t5\t1\r", "Stocked Chum (5 at 1 g) in T1"), ("ryes\r", "Retired tank T1"))
  expect Desk.stocked("Coho", grams: 2).press("xElk River\tall\r{keys}").contains(done)
}

test "after the last truck, the tank is selected even if it holds another cohort" {
  var desk = Desk.stocked("Coho", grams: 2)
  _ = desk.press("nSteelhead\t10\t1\r/coho\rxElk River\tall\r")
  expect desk.selection() == "Tank T1"
}

test "if a cohort's tank has gone too, the selection keeps its place" {
  var first = Desk.stocked("Coho", grams: 2)
  _ = first.press("tT3\t1000\t40\rtT4\t1000\t40\r")
  var second = Desk.new()
  _ = first.press("/coho\rxElk River\tall\r/t1\rryes\r")
  expect second.press("/coho\rl\r").contains("the file had changed")
  expect second.selection() == "Tank T3"
}
