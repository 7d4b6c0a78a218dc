import unicode
import ./split_form { SplitForm }

type Naming = tank | cohort | first_child | second_child | destination

// Fills in a form with this text for its new label, and returns the label that would be recorded.
fn label_for(naming: Naming, typed: Str) -> Text {
  (home, parent) = (Tank { label: "T1", liters: 1, limit: 1 }, Cohort.new("A", 9, 1))
  action = match naming {
    :tank => action_of(add_tank(), [typed, "1", "1"])
    :cohort => action_of(stock(home), [typed, "1", "1"])
    :first_child => split_into(parent, [typed])
    :second_child => split_into(parent, ["B", typed])
    :destination => action_of(ship(parent), [typed, "1"])
  }

  match action {
    :add_tank(tank) => tank.label
    :stock(batch) => batch.label
    :split(split) => split.children[split.children.size - 1].label
    :ship(shipping) => shipping.to
    else => panic("that's not one of these forms")
  }
}

fn action_of(take form: Form, typed: [Str]) -> Action {
  for at, text in typed { form.fields[at].typed = text }
  form.action()
}

fn split_into(parent: Cohort, labels: [Str]) -> Action {
  var form = SplitForm.new(parent, "T1")
  for at, label in labels {
    form.keep_a_blank_row()
    edit row = form.rows[at]
    (row.label.typed, row.fish.typed, row.grams.typed) = (label, "1", "1")
  }

  form.action()
}

// These are all of Unicode's White_Space characters.
const white_space = " \t\n\u{b}\u{c}\r\u{85}\u{a0}\u{1680}\u{2028}\u{2029}\u{202f}\u{205f}\u{3000}"
  + "\u{2000}\u{2001}\u{2002}\u{2003}\u{2004}\u{2005}\u{2006}\u{2007}\u{2008}\u{2009}\u{200a}"

fn spaces(picks: [u8]) -> Text {
  chars = white_space.char_list()
  picks.map(pick => "{chars[pick % chars.size]}").join("")
}

data Word { pick: u8, space: u8, more_space: List<u8> }

test "however a new label's words are spaced, it has one plain space between them" (
  naming: Naming,
  leading: List<u8>,
  words: List<Word>,
) {
  var typed = spaces(leading), expected = ""
  for word in words {
    letters = ["Lot", "a", "7", "Étang", "E\u{301}", "池", "-"][word.pick % 7]
    typed.add(letters + spaces([word.space]) + spaces(word.more_space))
    expected.add("{letters} ")
  }

  expect label_for(naming, "{typed}end{spaces(leading)}") == "{expected}end"
}

test "no new label has a format character anywhere in it, and the refusal names it" {
  naming = each(Naming.all)
  ranges = unicode.category_ranges("Cf") else panic("that's a category")
  for range in ranges.chunks(2) {
    for code in range[0]..=range[1] {
      char = Char.of(u32(code)) else panic("that's a character")
      for typed in ["{char}", "{char}Lot", "L{char}ot", "Lot {char} A", "Lot{char}"] {
        outcome = label_for(naming, typed) catch bad { bad.setback.message() else "" }
        expect outcome.contains("invisible character, U+{code.hex(4).upper_ascii()}.")
      }
    }
  }
}
