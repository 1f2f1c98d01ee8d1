// The measurements that she can type, and what the page keeps of each entry.
import ./chair { Chair }
import ./lengths { centimeter }
import ./plan { tallest_bed }

// The limits are those of the chair's own types. Each measurement is rounded the way that can't
// make her chair seem smaller, her reach longer or her range of heights wider.
pub table Measure | label: Str      | least: Int | most: Int   | rounds_up: Bool {
  width           | "Chair width"   | 50         | 100         | true
  length          | "Chair length"  | 70         | 160         | true
  turning_space   | "Turning space" | 90         | 240         | true
  front_reach     | "Front reach"   | 0          | 100         | false
  side_reach      | "Side reach"    | 0          | 100         | false
  lowest_soil     | "Lowest soil"   | 0          | tallest_bed | true
  highest_soil    | "Highest soil"  | 0          | tallest_bed | false
}

pub type Refusal = unreadable | outside_limits | heights_cross

pub fn Measure.of(self, measured: Chair) -> Int {
  match self {
    :width => measured.width
    :length => measured.length
    :turning_space => measured.turning_space
    :front_reach => measured.front_reach
    :side_reach => measured.side_reach
    :lowest_soil => measured.heights.lowest
    :highest_soil => measured.heights.highest
  }
}

// The first reason that applies. The other height is whole, so the kept heights would cross just
// when the typed one crosses it.
pub spec fn Measure.refusal(self, mine: Chair, typed: Str) -> Refusal? {
  exact = lengths.read(typed) else return :unreadable
  (least, most) = match self {
    :width => (50, 100)
    :length => (70, 160)
    :turning_space => (90, 240)
    :front_reach | :side_reach => (0, 100)
    :lowest_soil | :highest_soil => (0, 150)
  }

  if exact < least * centimeter or exact > most * centimeter { return :outside_limits }
  if self == :lowest_soil and exact > mine.heights.highest * centimeter { return :heights_cross }
  if self == :highest_soil and exact < mine.heights.lowest * centimeter { return :heights_cross }
  none
}

pub fn Measure.enter(self, edit mine: Chair, typed: Str) {
  claim succeeds == (@refusal(old mine, typed) is none)
  claim if fails reason {
    @refusal(old mine, typed) == reason and identical(mine, old mine)
  }

  claim every other: Measure { other == self or other.of(mine) == other.of(old mine) }
  claim mine.crosses_gravel == old mine.crosses_gravel
    and mine.crosses_lawn == old mine.crosses_lawn

  // So a whole number of centimeters is kept as it is.
  claim if succeeds {
    lengths.read(typed) is some(hers) and -centimeter < @of(mine) * centimeter - hers < centimeter
  }

  // No gap, circle or soil that's beyond her by the tape measure is within what's kept.
  claim if succeeds and lengths.read(typed) is some(hers) {
    match self {
      :width => mine.width * centimeter >= hers
      :length => mine.length * centimeter >= hers
      :turning_space => mine.turning_space * centimeter >= hers
      :front_reach => mine.front_reach * centimeter <= hers
      :side_reach => mine.side_reach * centimeter <= hers
      :lowest_soil => mine.heights.lowest * centimeter >= hers
      :highest_soil => mine.heights.highest * centimeter <= hers
    }
  }

  exact = lengths.read(typed) else fail Refusal.unreadable
  if not @least * centimeter <= exact <= @most * centimeter { fail Refusal.outside_limits }

  kept = if @rounds_up { Int(exact).ceil_div(centimeter) } else { Int(exact) / centimeter }
  match self {
    :width => mine.width = kept
    :length => mine.length = kept
    :turning_space => mine.turning_space = kept
    :front_reach => mine.front_reach = kept
    :side_reach => mine.side_reach = kept
    :lowest_soil if kept <= mine.heights.highest => mine.heights.lowest = kept
    :highest_soil if kept >= mine.heights.lowest => mine.heights.highest = kept
    :lowest_soil | :highest_soil => fail Refusal.heights_cross
  }
}
