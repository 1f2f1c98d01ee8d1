// Reads a length as she types it, such as 66.5, 660 mm or 26 in.
import unicode

// A hundredth of each unit is a whole number of microns, so nothing is rounded as it's read.
pub type Microns = i128
pub const centimeter = 10_000

// A phone's keyboard curls a straight quote, one way after a digit and the other after a space.
table Unit      | mark: Str | microns: Int {
  centimeters   | "cm"      | centimeter
  millimeters   | "mm"      | 1_000
  inches        | "in"      | 25_400
  quote         | "\""      | 25_400
  closing_quote | "”"       | 25_400
  opening_quote | "“"       | 25_400
}

// Returns none for text of any other form.
pub fn read(typed: Str) -> Microns? {
  text = unicode.trim(typed).lower_ascii()
  for unit in Unit.all {
    if text.strip_suffix(unit.mark) is some(number) { return unit.times(unicode.trim(number)) }
  }

  Unit.centimeters.times(text)
}

fn Unit.times(self, number: [u8]) -> Microns? {
  (whole, decimals) = number.cut(if number.has(',') { ',' } else { '.' })

  // A number that's too long to hold is still a number, and stays far beyond every field's limits.
  ones = try whole.parse_size_clamped()
  hundredths = if decimals is some(digits) { try hundredths_in(digits) } else { 0 }
  (i128(ones) * 100 + hundredths) * (@microns / 100)
}

fn hundredths_in(decimals: [u8]) -> Int? {
  match decimals.size {
    1 => 10 * (try decimals.parse_digits(10))
    2 => decimals.parse_digits(10)
    else => none
  }
}

pub proof fn reads_whole_centimeters(whole: Size) {
  claim read("{whole}") is some(microns) and microns == whole * centimeter
}
