// One input of a form, and the ways to read what's typed in it.
import unicode
import ./setback { Setback }
import ./units { Count, FishWeight, Grams, Kilograms, Label, ShipmentWeight, max_number }

// `row` tells apart the fields of a table, whose titles repeat.
pub data Field { title: Text, typed: Text = "", hint: Text = "", row: Size = 0 }

// `field` is the name of the field that has to be corrected.
pub data BadField { field: Text, setback: Setback }

// No two fields of a form have the same name.
pub fn Field.name(self) -> Text { "{@title} {@row}" }

pub fn Field.trimmed(self) -> Str { unicode.trim(@typed) }

pub fn Field.is_blank(self) -> Bool { @trimmed().is_empty() }

pub fn Field.slip(self, message: Str) -> BadField {
  BadField { field: @name(), setback: :slip(message) }
}

fn Field.wants(self, wanted: Str) -> BadField { @slip("{@title}: enter {wanted}.") }

// Reads the label of something that exists. An older file's may have any spacing or characters.
pub fn Field.label(self) -> Label { @as_label(@trimmed()) }

// Only new labels are held to this. Older files have others, which must still load and be typed.
pub fn Field.new_label(self) -> Label {
  text = unicode.words(@trimmed()).join(" ")
  if text.chars.first_where(char => unicode.category(char) == :format) is some(char) {
    code = Int(char).hex(4).upper_ascii()
    fail @slip("{@title}: this has an invisible character, U+{code}. Type it again.")
  }

  @as_label(text)
}

fn Field.as_label(self, text: Str) -> Label {
  Label.of(text) else fail @wants("some printable text")
}

pub fn Field.number(self, least: Int) -> Int {
  claim if succeeds { least <= result <= max_number }

  if @trimmed().parse_digits(10) is some(number) and least <= number <= max_number {
    return Int(number)
  }

  fail @wants("a whole number from {least} to {max_number.with_commas()}")
}

pub fn Field.count_or_zero(self) -> Count {
  if @is_blank() { 0 } else { @number(least: 0) }
}

pub fn Field.weight_or(self, usual: FishWeight) -> FishWeight {
  if @is_blank() { usual } else { @weight() }
}

pub fn Field.weight(self) -> FishWeight {
  if Grams.read(@trimmed()) is some(grams) and FishWeight.of(grams) is some(weight) {
    return weight
  }

  fail @wants("grams from 0.001 to 999999.999")
}

pub fn Field.kilograms(self) -> ShipmentWeight {
  if Kilograms.read(@trimmed()) is some(number) and ShipmentWeight.of(number) is some(weight) {
    return weight
  }

  fail @wants("a weight from 0.001 to 999999.999")
}
