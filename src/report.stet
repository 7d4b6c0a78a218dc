// The wording of the report on the lots. Whatever a highlight says is also said in words.
import ./lots { Lot }
import ./units { kilograms_text }

// A line wraps if it's too long for the window.
pub data Line { text: Text, is_heading: Bool = false, is_highlighted: Bool = false }

pub fn lines(lot: Lot) -> List<Line> {
  is_highlighted = not lot.balances()
  came = figures([(lot.stocked, "stocked"), (lot.found, "found")])
  survival = "{lot.survival() / 10}.{lot.survival() % 10}% survival"
  went = figures([
    (lot.live, "live"),
    (lot.dead, "dead"),
    (lot.culled, "culled"),
    (lot.shipped, "shipped"),
  ])

  var all: List<Line> = [
    Line { text: "{lot.label}: {came}, {survival}", is_heading: true, is_highlighted },
    Line { text: went, is_highlighted },
  ]
  if is_highlighted {
    difference = figures([(lot.missing, "missing"), (lot.extra, "extra")])
    all.push(Line { text: "! {difference}", is_highlighted })
  }

  all + lot.destinations.map(to => Line {
    text: "To {to.label}: {to.fish.with_commas()} fish, {kilograms_text(to.mass)} kg",
  })
}

fn figures(counts: [(Int, Str)]) -> Text {
  counts.map(((count, name)) => "{count.with_commas()} {name}").join(", ")
}
