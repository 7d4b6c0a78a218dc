// What all of the forms do, and how they fit a narrow window.
import system { FakeDisk }
import unicode
import ../field { Field }
import ../units
import ./helpers { Columns, Desk }

with Fs, Disk, FileInfo, FileControl = FakeDisk.new()

test "Enter goes to the field that needs correcting" {
  var desk = Desk.new()
  volume = each("", "0", "-5", "1.5", "1,000", "1000000000", "99999999999999999999999")
  expect desk.press("tT1\t{volume}\t40\r").contains("Volume: enter a whole number from 1 to")
  expect desk.press("\x15200\r").contains("Added tank T1: 200 L")
}

test "Esc closes a form, and records nothing" {
  var desk = Desk.new()
  _ = desk.press("tT1\t1000\t40\x1b")
  expect desk.state.rows.is_empty() and desk.state.dialog is none
}

// Coho is selected. Its tank's label begins with another's.
fn Desk.in_raceway_12() -> Desk {
  var desk = Desk.new()
  _ = desk.press("tIndoor raceway 1\t1000\t40\rtIndoor raceway 12\t20000\t40\r")
  _ = desk.press("nCoho\t139965\t0.45\r")
  desk
}

test "a split's blank tank doesn't read as another tank" {
  var desk = Desk.in_raceway_12()
  _ = desk.press("sSmall\t400")
  expect desk.dialog_text().contains("Small 400 0.45 Indoor raceway 12 ")
  for columns in 40..80 {
    desk.session.resize((columns, 24))
    row = desk.dialog_text().cut_text("Small 400 0.45 ").1 else panic("the row isn't shown")
    tank = row.cut_text(" a size").0
    expect tank == "Indoor raceway 12" or tank.ends_with("…")
  }
}

test "a form keeps its cursor as the window narrows, and its figures when it has to scroll" {
  var desk = Desk.in_raceway_12()
  _ = desk.press("xElk River\t")
  for columns in reverse 40..80 {
    desk.session.resize((columns, 6))
    expect desk.dialog_text().contains("up to 139,965, or all")
  }

  desk.session.resize((40, 24))
  expect desk.press("0\r").contains("Fish: enter a whole")
  expect desk.press("\x15all\r").contains("Shipped all 139,965")
}

test "a narrow form has its figures in full, and the shipping form mentions all" {
  (key, shown) = each(
    ("x", "up to 139,965, or all"),
    ("x", "grams, 0.45 if blank"),
    ("w", "grams, last 0.45"),
    ("s", "which has 139,965 fish"),
    ("s", "Grams each of the rest 0.45"),
  )
  var desk = Desk.in_raceway_12()
  desk.session.resize((each(40, 41, 48), 24))
  _ = desk.press(key)
  expect desk.dialog_text().contains(shown)
}

// Returns each number in the text once, in order of their spelling.
fn figures_in(text: Str) -> List<Text> {
  figures = text.words().filter(word => word.chars.any(char => char.is_digit()))
  Set.of(figures.map(word => Text(word.trim_chars(ascii_set(",."))))).keys().sorted()
}

// Returns true if the text is there in full, or with an ellipsis in place of its end.
fn is_shown_or_marked(text: Str, screen: Str) -> Bool {
  screen.contains(text)
    or unicode.char_indices(text).any(((end, _)) => end > 0 and screen.contains("{text[..end]}…"))
}

// Returns the fields of the open form, with the hints that they should have.
fn open_fields(desk: Desk) -> List<Field> {
  if desk.state.dialog is some(:form(form)) { return form.fields }
  some(:split(split)) = desk.state.dialog else return []
  weights = split.rows.map(row => row.grams) + [split.rest_grams]
  split.rows.flat_map(row => [row.label, row.fish, row.tank])
    + weights.map(weight => Field { ..weight, hint: split.weight_hint() })
}

type LabelSize = Int where 1 <= it <= 12

test "every form has each of its figures in full, and marks whatever it shortens" (
  columns: Columns,
  counts: [units.SomeCount; 3],
  weight: units.FishWeight,
  label_size: LabelSize,
) {
  set_time_limit(120s)
  [stocked, counted, leaving] = counts
  (most, grams) = (units.max_number, units.grams_text(weight))
  (tank, cohort) = ("Pond{" 池 east".repeat(label_size)}", "Coho{" fry".repeat(label_size)}")
  var desk = Desk.new()
  _ = desk.press("tJar\t1\t{most}\rt{tank}\t{most}\t{most}\r")
  _ = desk.press("n{cohort}\t{stocked}\t{grams}\rc{counted}\r")
  desk.session.resize((each(40, columns), 40))  // Nothing has to be scrolled to.

  on_hand = min(stocked, counted)
  missing = if counted < stocked { stocked - counted } else { 0 }
  in_jar = (i128(max(stocked, counted)) * weight.units + 999) / 1000
  split_sums = "{on_hand.with_commas()} {grams} {(on_hand - leaving).abs().with_commas()}"
  for (keys, figures) in [
    ("t", ""),
    ("n", ""),
    ("c", ""),
    ("l", "0 {missing.with_commas()}"),
    ("f", max(counted - stocked, 0).with_commas()),
    ("w", grams),
    ("x", "{on_hand.with_commas()} {grams}"),
    ("s", "0 {on_hand.with_commas()} {grams}"),
    ("m", "{in_jar} {most}"),
    ("u", "{desk.today} {counted.with_commas()}"),
  ] {
    _ = desk.press(keys)
    screen = desk.dialog_text()
    expect figures_in(screen) == figures_in(figures)
    for field in open_fields(desk) {
      expect is_shown_or_marked(field.title, screen) and is_shown_or_marked(field.hint, screen)
    }

    _ = desk.press("\x1b")
  }

  // What's typed may be cut, so this only looks for the form's own figures.
  _ = desk.press("sB\t{leaving}")
  shown = figures_in(desk.dialog_text())
  expect figures_in("{leaving.with_commas()} {split_sums}").all(figure => shown.has(figure))
}
