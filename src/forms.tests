import unicode
import ./units { FishWeight }

type Naming = tank | cohort | first_child | second_child | destination

// Fills in a form with this text for its new label, and returns the label that would be recorded.
fn label_for(naming: Naming, typed: Str) -> Text {
  (home, parent) = (Tank { label: "T1", liters: 1, limit: 1 }, Cohort.new("A", 9, 1))
  var form = match naming {
    :tank => add_tank()
    :cohort => stock(home)
    :first_child | :second_child => split(parent, home)
    :destination => ship(parent)
  }

  if naming == :second_child {
    (form.fields[1].typed, form.fields[2].typed) = ("B", "1")
    form.keep_a_blank_child()
  }

  at = form.child_starts().last() else 0
  (form.fields[at].typed, form.fields[at + 1].typed, form.fields[at + 2].typed) = (typed, "1", "1")
  if naming == :destination { form.fields[2].typed = "" }  // It takes fish or kilograms.
  match form.action() {
    :add_tank(tank) => tank.label
    :stock(batch) => batch.label
    :split(split) => split.children[split.children.size - 1].label
    :ship(shipping) => shipping.to
    else => panic("that's not one of these forms")
  }
}

// These are all of Unicode's White_Space characters.
const white_space = " \t\n\u{b}\u{c}\r\u{85}\u{a0}\u{1680}\u{2028}\u{2029}\u{202f}\u{205f}\u{3000}"
  + "\u{2000}\u{2001}\u{2002}\u{2003}\u{2004}\u{2005}\u{2006}\u{2007}\u{2008}\u{2009}\u{200a}"

fn spaces(picks: [u8]) -> Text {
  chars = white_space.char_list()
  picks.map(pick => "{chars[pick % chars.size]}").join("")
}

data Word { pick: u8, space: u8, more_space: List<u8> }

test "however a new label's words are spaced, it has one plain space between them" (
  naming: Naming,
  leading: List<u8>,
  words: List<Word>,
) {
  var typed = spaces(leading), expected = ""
  for word in words {
    letters = ["Lot", "a", "7", "Étang", "E\u{301}", "池", "-"][word.pick % 7]
    typed.add(letters + spaces([word.space]) + spaces(word.more_space))
    expected.add("{letters} ")
  }

  expect label_for(naming, "{typed}end{spaces(leading)}") == "{expected}end"
}

test "no new label has a format character anywhere in it, and the refusal names it" {
  naming = each(Naming.all)
  ranges = unicode.category_ranges("Cf") else panic("that's a category")
  for range in ranges.chunks(2) {
    for code in range[0]..=range[1] {
      char = Char.of(u32(code)) else panic("that's a character")
      for typed in ["{char}", "{char}Lot", "L{char}ot", "Lot {char} A", "Lot{char}"] {
        outcome = label_for(naming, typed) catch bad { bad.message }
        expect outcome.contains("invisible character, U+{code.hex(4).upper_ascii()}.")
      }
    }
  }
}

// What's typed for a weight, where the parent's is 10 g.
table Typed | text: Str | grams: FishWeight {
  blank     | ""        | 10
  spaces    | "  "      | 10
  same      | "10"      | 10
  respelled | "10.000"  | 10
  lighter   | "9.999"   | 9.999
  heavier   | "15"      | 15
}

type Few = Int where 1 <= it <= 3
type Spare = Int where 0 <= it <= 1
type Grades = List<(Few, Typed)> where 1 <= it.size <= 3

// The spare fish are those that no child takes, by the books and by the latest count.
test "a split that gives any fish a new weight guesses no other's, and any other is accepted" (
  grades: Grades,
  spare_live: Spare,
  spare_counted: Spare,
) {
  rest = each(Typed.all)
  leaving = grades.sum(((count, _)) => Int(count))
  var parent = Cohort.new("A", leaving + spare_live, 10)
  parent.count(leaving + spare_counted)
  var form = split(parent, Tank { label: "T1", liters: 1, limit: 1 })
  form.fields[0].typed = rest.text
  var weights = List<(Size, Typed)>()
  for at, (count, weight) in grades {
    start = form.child_starts()[at]
    for column, text in ["B{at}", "{count}", "{weight.text}"] {
      form.fields[start + column].typed = text
    }

    form.keep_a_blank_child()
    weights.push((start + 2, weight))
  }

  is_new = rest.grams != 10 or grades.any(((_, weight)) => weight.grams != 10)
  if spare_live + spare_counted > 0 { weights.push((0, rest)) }
  guess = weights.first_where(((_, weight)) => is_new and weight is :blank | :spaces)
  action = form.action() catch bad {
    expect guess.map(((at, _)) => form.fields[at].name()) == bad.field
    return
  }

  :split(made) = action else panic("it's a split's form")
  expect guess is none and made.rest_grams == rest.grams
  expect made.children.map(child => child.grams) == grades.map(((_, weight)) => weight.grams)
}
