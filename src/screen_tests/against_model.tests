// Types the plain model's steps, and compares the whole board with the model.
import system { FakeDisk }
import ../model { Fish, Model, Room, Step, Weight, opening }
import ./helpers { Desk, keys_for, expected_report }

with Fs, Disk, FileInfo, FileControl = FakeDisk.new()

type Chore = enter(Step) | undo | restart | next_day | previous_day

type Chores = List<Chore> where it.size <= 20

fn expect_board_follows_model(chores: [Chore]) {
  var desk = Desk.new(), books = Model {}, earlier = List<Model>()
  for chore in opening.map(step => Chore.enter(step)) + chores + [:restart] {
    match chore {
      :enter(step) => {
        // Any jump is typed first, to see what's selected when the entry is made.
        keys = keys_for(step, books) else continue
        jump_size = if keys.starts_with("/") { keys.find_or_end('\r') + 1 } else { 0 }
        _ = desk.press(keys[..jump_size])
        (selected, before) = (desk.selected_cohort(), copy books)
        _ = desk.enter(keys[jump_size..])
        if books.after(step, desk.today) is some(next) { earlier.push(replace(edit books, next)) }
        if step is :add_tank(tank, _) and not before.tanks.has(tank) {
          expect desk.selection() == "Tank {tank}"
        } else {
          desk.expect_selection_to_follow(selected, before, books)
        }
      }
      :undo => {
        (selected, before) = (desk.selected_cohort(), copy books)
        _ = desk.press("uyes\r")
        books = earlier.pop() else books
        desk.expect_selection_to_follow(selected, before, books)
      }
      :restart => desk = Desk { ..Desk.new(), today: desk.today }
      :next_day => desk.today = desk.today.plus_days(1) else panic("no test is that long")
      :previous_day => desk.today = desk.today.plus_days(-1) else panic("no test is that long")
    }

    expect desk.state.book.entries.size == earlier.size
    desk.expect_to_show(books)
  }

  desk.session.resize((80, 60))  // This is tall enough that nothing has to be scrolled to.
  expect desk.report() == expected_report(books)
}

test "the board shows what the model has, through undos, restarts and new days" (chores: Chores) {
  expect_board_follows_model(chores)
}

type Morning = losses_in_a | losses_in_b | forward | back | undo

type Mornings = List<Morning> where it.size <= 12

// Random chores seldom record one cohort's losses twice, with the clock moved in between.
test "the board shows whose losses are done, however the clock has moved" (mornings: Mornings) {
  expect_board_follows_model(mornings.map(morning => match morning {
    :losses_in_a => Chore.enter(:lose(:a, 0, 0, 0))
    :losses_in_b => Chore.enter(:lose(:b, 0, 0, 0))
    :forward => Chore.next_day
    :back => Chore.previous_day
    :undo => Chore.undo
  }))
}

// Random steps seldom have this much wrong at once.
test "the board follows the model through a bad week" {
  (light, heavy) = (Weight { grams: 1 }, Weight { grams: 6, offset: :over })
  expect_board_follows_model([
    :enter(:add_tank(:t3, Room { liters: 1, limit: 25 })),
    :enter(
      :split(:b, [Fish { name: :c, count: 1, weight: Weight { grams: 3 }, tank: :t2 }], Weight {
        grams: 3,
      })
    ),
    :enter(:lose(:a, 1, 0, 0)),
    :enter(:lose(:a, 1, 0, 0)),
    :restart,
    :enter(:count(:a, 2)),
    :enter(:count(:b, 4)),
    :enter(:weigh(:b, heavy)),
    :next_day,
    :enter(:move(:a, :t3)),
    :enter(:split(:a, [Fish { name: :d, count: 1, weight: light, tank: :t1 }], heavy)),
    :enter(:lose(:c, 0, 0, 0)),
    :enter(:lose(:a, 0, 1, 1)),
    :undo,
    :undo,
    :enter(:lose(:a, 1, 0, 2)),
    :enter(:retire(:t3)),
  ])
}

// Random steps seldom count more fish than the books have, and then find some of them.
test "the board follows the model as fish are found in a parent and its child" {
  weight = Weight { grams: 3 }
  expect_board_follows_model([
    :enter(:split(:b, [Fish { name: :c, count: 2, weight, tank: :t2 }], weight)),
    :enter(:count(:b, 4)),
    :enter(:count(:c, 4)),
    :enter(:lose(:b, 2, 0, 0)),
    :enter(:add_found(:c, 3)),
    :enter(:add_found(:c, 1)),
    :enter(:add_found(:b, 2)),
    :next_day,
    :enter(:split(:c, [Fish { name: :d, count: 3, weight, tank: :t2 }], weight)),
    :enter(:add_found(:c, 1)),
    :undo,
  ])
}

test "the board and the report follow the model through several generations" (
  trucks: [model.Truck; 5],
) {
  steps = model.generations(trucks)[opening.size..].map(step => Chore.enter(step))
  expect_board_follows_model(steps + [:undo])
}

// Random steps seldom empty a cohort that has been through this much. D is unbalanced at first.
test "the board and the report follow the model as each generation's last truck leaves" (
  trucks: [model.LastTruck; 5],
) {
  weight = Weight { grams: 2 }
  expect_board_follows_model([
    :enter(:split(:a, [Fish { name: :d, count: 4, weight, tank: :t1 }], weight)),
    :enter(:split(:d, [Fish { name: :c, count: 2, weight, tank: :t2 }], weight)),
    :enter(:lose(:a, 1, 0, 0)),
    :enter(:count(:d, 3)),
    :enter(:ship_all(:d, trucks[0])),
    :enter(:add_found(:d, 1)),
    :enter(:ship_all(:d, trucks[1])),
    :enter(:ship_all(:a, trucks[2])),
    :restart,
    :undo,
    :enter(:ship_all(:c, trucks[3])),
    :enter(:ship_all(:a, trucks[4])),
    :enter(:retire(:t1)),
  ])
}
