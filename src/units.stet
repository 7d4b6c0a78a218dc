// Labels and measures. The ranges are far beyond any hatchery's, and keep the arithmetic exact.
import unicode

pub const max_number = 999_999_999

pub type Label = Text where is_label(it), "must be printable, and not blank"
pub type Liters = Int where 1 <= it <= max_number
pub type GramsPerLiter = Int where 1 <= it <= max_number
pub type Count = Int where 0 <= it <= max_number
pub type SomeCount = Int where 1 <= it <= max_number

// A fish's weight is kept to the milligram, since fry weigh less than a gram.
pub type Grams = Decimal(3)
pub type FishWeight = Grams where 0.001 <= it <= 999_999.999
pub type Milligrams = i128

// A shipment that's given by weight is kept to the gram.
pub type Kilograms = Decimal(3)
pub type ShipmentWeight = Kilograms where 0.001 <= it <= 999_999.999

pub fn grams_text(weight: Grams) -> Text { weight.text().without_trailing_zeros() }

// Rounds up to a tenth, so that a tank with fish in it never reads 0.0.
pub fn kilograms_text(mass: Milligrams) -> Text {
  tenths = (mass + 99_999) / 100_000
  "{"{tenths / 10}".with_commas()}.{tenths % 10}"
}

pub fn is_label(text: Str) -> Bool {
  not text.is_empty()
    and unicode.trim(text) == text
    and not text.chars.any(c => c.is_unsafe_to_print())
}

// Labels that differ only in case name the same thing.
pub fn label_key(label: Str) -> Text { unicode.name_key(label) }

// Sorting by this puts T2 before T10, because each number is preceded by its length, less any
// leading zeros. The size then keeps T2 before T02.
pub fn label_order(label: Str) -> (Text, Size) {
  key = label_key(label)
  var order = "", digits = ""
  for char in "{key} ".chars {
    if char.is_digit() {
      digits.push_char(char)
      continue
    }

    if not digits.is_empty() {
      number = digits[digits.skip(0, "0")..]
      order.add("{number.size.zero_pad(9)}{number}")
    }

    digits.clear()
    order.push_char(char)
  }

  (order, key.size)
}

expect is_label("Bassin é 2") and not is_label(each("", " ", " T1", "T\x1b1"))
expect ["t10", "U", "T2", "T1b"].sorted_by(label => label_order(label)) == ["T1b", "T2", "t10", "U"]

expect [0, 1, 100_000, 1_234_500_001].map(mass => kilograms_text(mass))
  == ["0.0", "0.1", "0.1", "1,234.6"]
