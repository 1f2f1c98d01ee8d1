test read {
  "66"                       => 660_000
  "66.5"                     => 665_000
  "66.05"                    => 660_500
  "66,75 cm"                 => 667_500
  " 668MM "                  => 668_000
  "0.01mm"                   => 10
  "26 In"                    => 660_400
  `27.5"`                    => 698_500
  "27.5”"                    => 698_500
  "27.5 “"                   => 698_500
  "26\u{a0}in"               => 660_400
  "0"                        => 0
  "000000000000000000000066" => 660_000
}

test "any other form doesn't read" {
  for typed in [
    "", " ", "wide", "cm", `"`, "-66", "+66", "66.555", "1,000 mm", "1e2", "2 ft", "25 1/2 in",
    "66 cm cm", `26 in"`, "66.", ".5", "6.6.6", "6,6.6", "6.6,6", "66.-5", "6 6", "66 .5", "66. 5",
    "66 c m", "cm 66", "26 inch", "26 in.", "26'", "99999999999999999999.555",
  ] {
    expect read(typed) is none
  }
}

test "a number of any length reads, and a long one is huge" {
  typed = "9".repeat(each(17, 20, 100_000)) + each("", ".99 in", "mm")
  expect read(typed) is some(microns) and microns > 1_000_000 * centimeter
}

type Digit = Int where 0 <= it <= 9
type UpToTwo = Int where 0 <= it <= 2

test "a length reads the same however it's spelled" (
  ones: u16,
  tenths: Digit,
  last: Digit,
  decimals: UpToTwo,
  spaces: (UpToTwo, UpToTwo, UpToTwo),
) {
  for point in [".", ","] {
    (number, hundredths) = match decimals {
      0 => ("{ones}", Int(ones) * 100)
      1 => ("{ones}{point}{tenths}", Int(ones) * 100 + tenths * 10)
      else => ("{ones}{point}{tenths}{last}", Int(ones) * 100 + tenths * 10 + last)
    }

    for (unit, scale) in [
      ("", 100),
      ("cm", 100),
      ("Cm", 100),
      ("mm", 10),
      ("MM", 10),
      ("in", 254),
      ("iN", 254),
      (`"`, 254),
    ] {
      typed = " ".repeat(spaces.0) + number + " ".repeat(spaces.1) + unit + " ".repeat(spaces.2)
      expect read(typed) == i128(hundredths * scale)
    }
  }
}
