// Finding a label from part of it.
import unicode
import extra/fuzzy
import ./units { Label, label_key }

// Returns the positions of the labels that match, with the best first. A label that's typed in full
// always comes first, and with nothing typed they all match, in their own order.
pub fn matches(labels: [Text], typed: Str) -> List<Size> {
  wanted = label_key(typed)
  positions: List<Size> = List.filled_by(labels.size, index => index)
  if wanted.is_empty() { return positions }

  keys = labels.map(label => label_key(label))
  ranked = fuzzy.query(wanted).best_match_indexes(keys, keys.size)
  exact = positions.filter(index => keys[index] == wanted)
  exact + ranked.filter(index => not exact.has(index))
}

expect matches(["Raceway 1", "Trough", "Raceway 2"], " ") == [0, 1, 2]
expect matches(["Raceway 1", "Trough", "Raceway 2"], "RW2") == [2]
expect matches(["Raceway 1"], "x") == []
expect matches(["T10", "AT1", "T1"], "t1").first() == 2
expect matches(["Große Wanne", "Trog"], "Groß") == [0]

test "any label can be found by typing it" (label: Label) { expect matches([label], label) == [0] }

test "any part of a label finds it" (before: List<u8>, part: List<u8>, after: List<u8>) {
  // Some of these change their length, or become another letter, when case is ignored.
  letters = unicode.graphemes("aT1 -éE\u{301}ßẞİıΣςµﬁŉйが수").list()
  pieces = [before, part, after].map(picks => {
    picks.first_items(8).map(pick => letters[pick % letters.size]).join("")
  })

  expect matches([pieces.join("")], pieces[1]) == [0]
}
