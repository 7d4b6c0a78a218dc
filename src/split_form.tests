import ./units { FishWeight }

// What's typed for a weight, where the parent's is 10 g.
table Typed | text: Str | grams: FishWeight {
  blank     | ""        | 10
  spaces    | "  "      | 10
  same      | "10"      | 10
  respelled | "10.000"  | 10
  lighter   | "9.999"   | 9.999
  heavier   | "15"      | 15
}

type Few = Int where 1 <= it <= 3
type Spare = Int where 0 <= it <= 1
type Grades = List<(Few, Typed)> where 1 <= it.size <= 3

// The spare fish are those that no child takes, by the books and by the latest count.
test "a split that gives any fish a new weight guesses no other's, and any other is accepted" (
  grades: Grades,
  spare_live: Spare,
  spare_counted: Spare,
) {
  rest = each(Typed.all)
  leaving = grades.sum(((count, _)) => Int(count))
  var parent = Cohort.new("A", leaving + spare_live, 10)
  parent.count(leaving + spare_counted)
  var form = SplitForm.new(parent, "T1")
  form.rest_grams.typed = rest.text
  var weights = List<(Text, Typed)>()
  for at, (count, weight) in grades {
    edit row = form.rows[at]
    (row.label.typed, row.fish.typed, row.grams.typed) = ("B{at}", "{count}", weight.text)
    weights.push((row.grams.name(), weight))
    form.keep_a_blank_row()
  }

  is_new = rest.grams != 10 or grades.any(((_, weight)) => weight.grams != 10)
  if spare_live + spare_counted > 0 { weights.push((form.rest_grams.name(), rest)) }
  guess = weights.first_where(((_, weight)) => is_new and weight is :blank | :spaces)
  action = form.action() catch bad {
    expect guess?.0 == bad.field
    return
  }

  :split(made) = action else panic("it's a split's form")
  expect guess is none and made.rest_grams == rest.grams
  expect made.children.map(child => child.grams) == grades.map(((_, weight)) => weight.grams)
}
