// What the tests of the screen share.
import system { FakeDisk }
import time
import extra/term_ui as ui
import extra/tui
import ../app { App }
import ../book
import ../model { CohortName, Fish, Model, Step, TankName }
import ../view

with Fs, Disk, FileInfo, FileControl = FakeDisk.new()

// A board, and the terminal that it's on. A Session runs the view with no real one.
pub data Desk { state: App, session: ui.Session, today: time.Date }

pub type Columns = Int where 40 <= it <= 160

pub fn Desk.new() -> Desk {
  Desk {
    state: App.new("ledger", book.load("ledger")),
    session: ui.Session.new((80, 24)),
    today: time.Date { year: 2027, month: 1, day: 7 },
  }
}

// T1 has the cohort, with 1,000 fish, which is selected. T2 is empty, and has 1,000 L. Both have a
// limit of 40 g/L, so 1,000 L may hold 40 kg.
pub fn Desk.stocked(
  cohort: Str = "A",
  grams: Int = 10,
  t1_liters: Int = 1000,
  has_t2: Bool = true,
) -> Desk {
  var desk = Desk.new()
  if has_t2 { _ = desk.press("tT2\t1000\t40\r") }
  _ = desk.press("tT1\t{t1_liters}\t40\rn{cohort}\t1000\t{grams}\r")
  desk
}

pub fn Desk.with_coho(grams: Int) -> Desk { Desk.stocked("Coho", grams, has_t2: false) }

// Types the keys, and returns the text on the screen.
pub fn Desk.press(edit self, keys: Str) -> Text { @frame_after(keys).text() }

pub fn Desk.frame_after(edit self, keys: Str) -> tui.Frame {
  @session.send_keys(keys, uses_alt: false)
  @session.render((edit provider) => with ui.View = edit provider {
    view.show(edit @state, @today)
  })
}

// Types the keys, and then leaves any dialog that a refusal has kept open.
pub fn Desk.enter(edit self, keys: Str) -> Text {
  screen = @press(keys)
  if @state.dialog is not none { _ = @press("\x1b") }
  screen
}

// Types the keys, and expects them to be refused for this reason, with the file left as it was.
pub fn Desk.expect_refusal(edit self, keys: Str, reason: Str) {
  saved = copy Fs.files["ledger"]
  expect @enter(keys).contains(reason) and Fs.files["ledger"] == saved
}

// Returns the board's lines, with one space between words.
pub fn Desk.board(edit self) -> List<Text> {
  @press("").lines()[2..2 + @state.rows.size].map(line => line.words().list().join(" "))
}

pub fn Desk.is_highlighted(edit self, row: Size) -> Bool {
  @frame_after("").runs()[2 + row].any(run => run.style.color is :yellow)
}

// Returns the heading of the selected row's details, without a cohort's family.
pub fn Desk.selection(edit self) -> Text {
  below = @press("")
    .lines()[2..]
    .first_where(line => line.starts_with("Tank ") or line.starts_with("Cohort "))
  (below else panic("nothing is selected")).cut(',').0.trim()
}

// Returns the lines that the open dialog shows, with a star before any that's highlighted. It
// leaves out the keys at the foot of the history and the report.
pub fn dialog_lines(frame: tui.Frame) -> List<Text> {
  var shown = List<Text>()
  runs = frame.runs()
  for at, line in frame.text().lines() {
    inside = line.split_text("│").get(1) else continue
    text = inside.replace("┃", "").replace("█", "").words().list().join(" ")
    if text.is_empty() or text.contains("Esc close") { continue }
    is_highlighted = runs[at].any(run => run.style.color is :yellow and run.text.contains(text))
    shown.push(if is_highlighted { "* {text}" } else { text })
  }

  shown
}

// Returns what the open dialog says, from its title on, with one space between words.
pub fn Desk.dialog_text(edit self) -> Text {
  frame = @frame_after("")
  title = (frame.text().cut_text("╭").1 else panic("no dialog is open")).cut_text("╮").0
  "{title.replace("─", "").trim()} {dialog_lines(frame).join(" ")}"
}

// Opens the report, reads it and closes it.
pub fn Desk.report(edit self) -> List<Text> {
  lines = dialog_lines(@frame_after("o"))
  _ = @press("\x1b")
  lines
}

// The helpers from here on type the plain model's steps, and compare the screen with the model. Its
// fish and tanks are made a thousand times as large, so that the kilograms differ.

pub type Steps = List<Step> where it.size <= 6

// Takes the steps that the model allows, and returns the model after them.
pub fn Desk.take_steps(edit self, steps: [Step], from: Model) -> Model {
  var books = copy from
  for step in steps {
    next = books.after(step, @today) else continue
    _ = @enter(keys_for(step, books) else continue)
    books = next
  }

  books
}

// Returns none for a step that the screen has no way to ask for.
pub fn keys_for(step: Step, books: Model) -> Text? {
  match step {
    :add_tank(tank, room) => "t{tank}\t{room.liters * 1000}\t{room.limit}\r"
    :retire(tank) => {
      is_asked = books.milligrams_in(tank) == 0
      "{try jump_to_tank(tank, books)}r{if is_asked { "yes\r" } else { "" }}"
    }
    :stock(fish) =>
      "{try jump_to_tank(fish.tank, books)}n{fish.name}\t{fish.count}\t{fish.weight.milligrams()}\r"
    :move(name, tank) => "{try jump_to_cohort(name, books)}m{tank}\r"
    :split(name, brood, rest) => {
      jump = try jump_to_cohort(name, books)
      parent = books.records[name]
      weights = brood.map(fish => fish.weight) + [rest]
      is_graded = weights.any(weight => weight.milligrams() != parent.milligrams)
      rows = brood.map(fish => child_keys(fish, parent, is_graded)).join("")
      "{jump}s{rows}\t\t\t\t{if is_graded { "{rest.milligrams()}" } else { "" }}\r"
    }
    :lose(name, deaths, culls, written_off) => {
      keys = "{try jump_to_cohort(name, books)}l{unless_same(deaths, 0)}\t{unless_same(culls, 0)}"
      if written_off == 0 { return "{keys}\r" }
      if books.live(name) > books.records[name].counted { "{keys}\t{written_off}\r" } else { none }
    }
    :count(name, counted) => "{try jump_to_cohort(name, books)}c{counted}\r"
    :weigh(name, weight) => "{try jump_to_cohort(name, books)}w{weight.milligrams()}\r"
    :add_found(name, count) => "{try jump_to_cohort(name, books)}f{count}\r"
    :ship(name, truck) => {
      jump = try jump_to_cohort(name, books)
      amount = match truck.load {
        :fish(count) => "{count}\t"
        :grams(payload) => "\t{payload}"
      }

      weight = unless_same(truck.weight.milligrams(), books.records[name].milligrams)
      "{jump}x{truck.place.spelled(truck.is_upper)}\t{amount}\t{weight}\r"
    }
    :ship_all(name, truck) => {
      jump = try jump_to_cohort(name, books)
      weight = match truck.scale {
        :each_fish(mean) => "\t{unless_same(mean.milligrams(), books.records[name].milligrams)}"
        :grams(payload) => "{payload}"
      }

      "{jump}x{truck.place.spelled(truck.is_upper)}\tall\t{weight}\r"
    }
  }
}

fn jump_to_tank(tank: TankName, books: Model) -> Text? {
  if books.tanks.has(tank) { "/{tank}\r" } else { none }
}

fn jump_to_cohort(name: CohortName, books: Model) -> Text? {
  if books.is_open(name) { "/{name}\r" } else { none }
}

// A field is left blank wherever that should mean the same.
fn unless_same<T: Equal + Shown>(value: T, usual: T) -> Text {
  if value == usual { "" } else { "{value}" }
}

fn child_keys(fish: Fish, parent: model.Record, is_graded: Bool) -> Text {
  weight = if is_graded { "{fish.weight.milligrams()}" } else { "" }
  "{fish.name}\t{fish.count}\t{weight}\t{unless_same(fish.tank.name, parent.tank.name)}\t"
}

pub fn Desk.expect_to_show(edit self, books: Model) {
  frame = @frame_after("")
  lines = frame.text().lines().map(line => line.words().list().join(" "))
  expect [lines[0]] + lines[2..2 + @state.rows.size] == expected_lines(books, @today)
  for at in 2..2 + @state.rows.size {
    runs = frame.runs()[at]
    is_unbalanced = lines[at].contains("missing") or lines[at].contains("extra")
    expect runs.any(run => run.style.color is :yellow) == is_unbalanced
    expect runs.any(run => run.style.color is :red) == lines[at].ends_with("OVER LIMIT")
  }

  // The rows say which ones the top has counted.
  rows = lines[2..2 + @state.rows.size]
  for (counted, shown) in [("due", "losses due"), ("over limit", "OVER LIMIT")] {
    count = rows.count(row => row.contains(shown))
    expect if count > 0 {
      lines[0].contains(" {count} {counted}")
    } else {
      not lines[0].contains(counted)
    }
  }

  // The details give the date of a cohort's losses, whatever else they have to say.
  name = @selected_cohort() else return
  dates = books.records[name].losses_dates
  given = if dates.has(@today) { [@today] } else { dates.last_items(1) }
  expect lines.filter(line => line.starts_with("Losses were"))
    == given.map(date => "Losses were last recorded on {date}.")
}

// Returns the screen's first line, and then the board's.
fn expected_lines(books: Model, today: time.Date) -> List<Text> {
  var lines = List<Text>(), due = 0, unbalanced = 0, over = 0
  for tank in TankName.all {
    room = books.tanks.get(tank) else continue
    held = CohortName.all.filter(name => books.is_open(name) and books.records[name].tank == tank)
    (grams, capacity) = (books.milligrams_in(tank), room.limit * room.liters * 1000)
    filled = grams * 10 / capacity
    gauge = if grams > capacity {
      "! OVER LIMIT"
    } else {
      "█".repeat(filled) + "░".repeat(10 - filled)
    }

    over += Int(grams > capacity)
    density = "{grams.ceil_div(room.liters * 1000)} / {room.limit} g/L"
    fish = held.sum(name => books.live(name))
    lines.push("{tank} {fish} {kilograms(grams)} / {kilograms(capacity)} {density} {gauge}")

    for name in held {
      (record, live) = (books.records[name], books.live(name))
      due += Int(not record.losses_dates.has(today))
      unbalanced += Int(record.counted != live)
      var status = ""
      if record.counted < live { status.add("! {live - record.counted} missing, ") }
      if record.counted > live { status.add("! {record.counted - live} extra, ") }
      status.add(if record.losses_dates.has(today) { "losses done" } else { "losses due" })

      biomass = kilograms(max(live, record.counted) * record.milligrams)
      lines.push("{name} {live} {biomass} {record.milligrams} g each {status}")
    }
  }

  var summary = "Tank ledger, {today}"
  for (count, what) in [(due, "due"), (unbalanced, "unbalanced"), (over, "over limit")] {
    if count > 0 { summary.add(" {count} {what}") }
  }

  [summary] + lines
}

pub fn expected_report(books: Model) -> List<Text> {
  var lines = List<Text>()
  for name in books.lots() {
    lot = books.account(name)
    mark = if lot.missing + lot.extra > 0 { "* " } else { "" }
    survival = "{lot.survival() / 10}.{lot.survival() % 10}% survival"
    lines.push("{mark}{name}: {lot.stocked} stocked, {lot.found} found, {survival}")
    lines.push("{mark}{lot.live} live, {lot.dead} dead, {lot.culled} culled, {lot.shipped} shipped")
    if mark != "" { lines.push("* ! {lot.missing} missing, {lot.extra} extra") }
    for (place, fish, grams) in books.destinations(name) {
      lines.push("To {place}: {fish} fish, {kilograms(grams)} kg")
    }
  }

  if lines.is_empty() { ["There are no lots yet."] } else { lines }
}

fn kilograms(grams: Int) -> Text { "{grams.ceil_div(100) / 10}.{grams.ceil_div(100) % 10}" }

pub fn Desk.selected_cohort(self) -> CohortName? {
  CohortName.from_name((try @state.selected_row()).label(@state.book.ledger))
}

// A selected cohort stays selected. If it has left the board, then the tank that it was in is.
pub fn Desk.expect_selection_to_follow(
  edit self,
  selected: CohortName?,
  before: Model,
  after: Model,
) {
  name = selected else return
  tank = before.records[name].tank
  if after.is_open(name) {
    expect @selection() == "Cohort {name}"
  } else if after.tanks.has(tank) {
    expect @selection() == "Tank {tank}"
  }
}
