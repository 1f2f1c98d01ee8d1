// The wheelchair, and how far its user can comfortably reach from it.
import json { Json }
import ./plan { Ground, Height }

pub type Width = Int where 50 <= it <= 100
pub type Length = Int where 70 <= it <= 160
pub type TurningSpace = Int where 90 <= it <= 240
pub type Reach = Int where 0 <= it <= 100

// The heights of soil that she can work at, with both ends included.
pub data HeightRange { lowest: Height, highest: Height } where lowest <= highest
pub HeightRange is Json

// The defaults are those of a typical manual chair. Her reach is measured from the chair's edge:
// past her toes at the front, and past the wheel at the side.
pub data Chair {
  width: Width = 65,
  length: Length = 110,
  turning_space: TurningSpace = 150,
  front_reach: Reach = 30,
  side_reach: Reach = 55,
  heights: HeightRange = HeightRange { lowest: 40, highest: 100 },
  crosses_gravel: Bool = false,
  crosses_lawn: Bool = false,
}

pub Chair is Json

pub fn Chair.rolls_on(self, ground: Ground) -> Bool {
  claim result
    == (ground == :paving
      or ground == :gravel and @crosses_gravel
      or ground == :lawn and @crosses_lawn)

  match ground {
    :paving => true
    :gravel => @crosses_gravel
    :lawn => @crosses_lawn
    :steps | :furniture | :wall | :bed(_) => false
  }
}

// A little over its diagonal, to keep searches around it small.
pub fn Chair.span(self) -> Int { max(@length, @width) + min(@length, @width) / 2 }

// No chair turns in less than its own diagonal, whatever turning space was entered.
pub spec fn Chair.turns_within(self, diameter: Int) -> Bool {
  diameter >= @turning_space and diameter * diameter >= @width * @width + @length * @length
}

pub fn Chair.turning_circle(self) -> TurningSpace {
  claim @turns_within(result) and not @turns_within(result - 1)

  var diameter: TurningSpace = @turning_space
  while diameter * diameter < @width * @width + @length * @length { diameter += 1 }
  diameter
}
