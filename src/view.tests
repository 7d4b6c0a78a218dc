import system { FakeDisk }
import ./model { CohortName, Fish, Model, Room, Step, TankName, Weight, opening }
import ./screen_tests/helpers { Columns, Desk, Steps, dialog_lines, expected_report, keys_for }

with Fs, Disk, FileInfo, FileControl = FakeDisk.new()

const keystrokes = [
  "l", "c", "w", "m", "s", "h", "n", "t", "r", "/", "a", "u", "uyes\r", "5", "1000", "999999999",
  "B", "T2", "é", "\t", "\r", "\r", "\x1b", "\x1b[A", "\x1b[B", "\x7f", "sB\t400\r", "nC\t9\t9\r",
  "f", "c1010\r", "x", "xB\t400\r", "xB\t\t5\r", "o", "all", "xB\tall\r", "xB\tall\t5\r", "ryes\r",
]

type Choices = List<u8> where it.size <= 300

test "whatever is typed, at any size, the board matches the file" (
  choices: Choices,
  columns: u8,
  rows: u8,
) {
  var desk = Desk.stocked()
  desk.session.resize((columns % 100, rows % 30))
  for choice in choices { _ = desk.press(keystrokes[choice % keystrokes.size]) }
  restarted = Desk.new()
  expect desk.state.book.entries == restarted.state.book.entries
    and desk.state.rows == restarted.state.rows
}

// A key or a click that the screen is listening for, or any key or paste at all.
type Press = listened_for(u8) | key(tui.Key, tui.Mods) | paste(Text)
type Presses = List<Press> where it.size <= 20

test "only Enter changes the file, and stray keys lose neither an entry nor a tank" (
  presses: Presses,
) {
  var desk = Desk.stocked()
  _ = desk.press(each("", "/t2\r") + each("", "u", "r"))
  expect Desk.new().state.book.entries.size == 3
  for press in presses {
    (saved, tanks) = (copy Fs.files["ledger"], desk.state.rows.count(row => row.cohort is none))
    listened_for = desk.session.active_events()
    event: tui.Event = match press {
      :listened_for(pick) => listened_for[pick % listened_for.size]
      :key(key, mods) => :key(key, mods)
      :paste(text) => :paste(text)
    }

    has_typed_yes = desk.press("").lower_ascii().replace("type yes", "").contains("yes")
    desk.session.send_event(copy event)
    _ = desk.press("")
    if event is not :key(:enter, _) { expect Fs.files["ledger"] == saved }
    if not has_typed_yes {
      expect Fs.files["ledger"].starts_with(saved)
      expect desk.state.rows.count(row => row.cohort is none) >= tanks
    }
  }
}

type Chore = enter(Step) | undo | restart | next_day | previous_day
type Chores = List<Chore> where it.size <= 20

fn expect_board_follows_model(chores: [Chore]) {
  var desk = Desk.new(), books = Model {}, earlier = List<Model>()
  for chore in opening.map(step => Chore.enter(step)) + chores + [:restart] {
    match chore {
      :enter(step) => {
        // Any jump is typed first, to see what's selected when the entry is made.
        keys = keys_for(step, books) else continue
        jump_size = if keys.starts_with("/") { keys.find_or_end('\r') + 1 } else { 0 }
        _ = desk.press(keys[..jump_size])
        (selected, before) = (desk.selected_cohort(), copy books)
        _ = desk.enter(keys[jump_size..])
        if books.after(step, desk.today) is some(next) { earlier.push(replace(edit books, next)) }
        if step is :add_tank(tank, _) and not before.tanks.has(tank) {
          expect desk.selection() == "Tank {tank}"
        } else {
          desk.expect_selection_to_follow(selected, before, books)
        }
      }
      :undo => {
        (selected, before) = (desk.selected_cohort(), copy books)
        _ = desk.press("uyes\r")
        books = earlier.pop() else books
        desk.expect_selection_to_follow(selected, before, books)
      }
      :restart => desk = Desk { ..Desk.new(), today: desk.today }
      :next_day => desk.today = desk.today.plus_days(1) else panic("no test is that long")
      :previous_day => desk.today = desk.today.plus_days(-1) else panic("no test is that long")
    }

    expect desk.state.book.entries.size == earlier.size
    desk.expect_to_show(books)
  }

  desk.session.resize((80, 60))  // This is tall enough that nothing has to be scrolled to.
  expect desk.report() == expected_report(books)
}

test "the board shows what the model has, through undos, restarts and new days" (chores: Chores) {
  expect_board_follows_model(chores)
}

type Morning = losses_in_a | losses_in_b | forward | back | undo
type Mornings = List<Morning> where it.size <= 12

// Random chores seldom record one cohort's losses twice, with the clock moved in between.
test "the board shows whose losses are done, however the clock has moved" (mornings: Mornings) {
  expect_board_follows_model(mornings.map(morning => match morning {
    :losses_in_a => Chore.enter(:lose(:a, 0, 0, 0))
    :losses_in_b => Chore.enter(:lose(:b, 0, 0, 0))
    :forward => Chore.next_day
    :back => Chore.previous_day
    :undo => Chore.undo
  }))
}

// Random steps seldom have this much wrong at once.
test "the board follows the model through a bad week" {
  (light, heavy) = (Weight { grams: 1 }, Weight { grams: 6, offset: :over })
  expect_board_follows_model([
    :enter(:add_tank(:t3, Room { liters: 1, limit: 25 })),
    :enter(
      :split(:b, [Fish { name: :c, count: 1, weight: Weight { grams: 3 }, tank: :t2 }], Weight {
        grams: 3,
      })
    ),
    :enter(:lose(:a, 1, 0, 0)),
    :enter(:lose(:a, 1, 0, 0)),
    :restart,
    :enter(:count(:a, 2)),
    :enter(:count(:b, 4)),
    :enter(:weigh(:b, heavy)),
    :next_day,
    :enter(:move(:a, :t3)),
    :enter(:split(:a, [Fish { name: :d, count: 1, weight: light, tank: :t1 }], heavy)),
    :enter(:lose(:c, 0, 0, 0)),
    :enter(:lose(:a, 0, 1, 1)),
    :undo,
    :undo,
    :enter(:lose(:a, 1, 0, 2)),
    :enter(:retire(:t3)),
  ])
}

// Random steps seldom count more fish than the books have, and then find some of them.
test "the board follows the model as fish are found in a parent and its child" {
  weight = Weight { grams: 3 }
  expect_board_follows_model([
    :enter(:split(:b, [Fish { name: :c, count: 2, weight, tank: :t2 }], weight)),
    :enter(:count(:b, 4)),
    :enter(:count(:c, 4)),
    :enter(:lose(:b, 2, 0, 0)),
    :enter(:add_found(:c, 3)),
    :enter(:add_found(:c, 1)),
    :enter(:add_found(:b, 2)),
    :next_day,
    :enter(:split(:c, [Fish { name: :d, count: 3, weight, tank: :t2 }], weight)),
    :enter(:add_found(:c, 1)),
    :undo,
  ])
}

test "the board and the report follow the model through several generations" (
  trucks: [model.Truck; 5],
) {
  steps = model.generations(trucks)[opening.size..].map(step => Chore.enter(step))
  expect_board_follows_model(steps + [:undo])
}

// Random steps seldom empty a cohort that has been through this much. D is unbalanced at first.
test "the board and the report follow the model as each generation's last truck leaves" (
  trucks: [model.LastTruck; 5],
) {
  weight = Weight { grams: 2 }
  expect_board_follows_model([
    :enter(:split(:a, [Fish { name: :d, count: 4, weight, tank: :t1 }], weight)),
    :enter(:split(:d, [Fish { name: :c, count: 2, weight, tank: :t2 }], weight)),
    :enter(:lose(:a, 1, 0, 0)),
    :enter(:count(:d, 3)),
    :enter(:ship_all(:d, trucks[0])),
    :enter(:add_found(:d, 1)),
    :enter(:ship_all(:d, trucks[1])),
    :enter(:ship_all(:a, trucks[2])),
    :restart,
    :undo,
    :enter(:ship_all(:c, trucks[3])),
    :enter(:ship_all(:a, trucks[4])),
    :enter(:retire(:t1)),
  ])
}
