part of reach

// Each argument is a square.
proof fn oval_fits_circle(ahead: Int, aside: Int, long: Int, wide: Int, most: Int, scale: Int) {
  require ahead >= 0 and aside >= 0 and 0 < long <= most and 0 < wide <= most
  require ahead * wide + aside * long <= long * wide * scale
  claim ahead + aside <= most * scale
}

// Each argument is a square here too.
proof fn oval_meets_circles(
  ahead: Int,
  aside: Int,
  long: Int,
  wide: Int,
  distance: Int,
  scale: Int,
) {
  require ahead >= 0 and aside >= 0 and long > 0 and wide > 0 and scale > 0
  require ahead + aside == distance * scale

  spec is_in_oval = ahead * wide + aside * long <= long * wide * scale
  claim if aside == 0 { is_in_oval == (distance <= long) }
  claim if ahead == 0 { is_in_oval == (distance <= wide) }
  claim if distance <= long and distance <= wide { is_in_oval }
}

proof fn stays_between_ends(target: Int, other: Int, done: Int, parts: Int) {
  require 0 <= done <= parts and parts > 0
  require 2 * (done * target - parts * other).abs() <= parts * cell_size
  claim min(target, 0) - cell_size / 2 <= other <= max(target, 0) + cell_size / 2
}

proof fn stays_on_line(target: Offset, other: Offset, done: Int, parts: Int) {
  require is_touched(target, other, done, parts)
  claim (target.x * other.y - target.y * other.x).abs()
    <= cell_size / 2 * (target.x.abs() + target.y.abs())

  spec (x, y) = (parts * other.x - done * target.x, parts * other.y - done * target.y)
  product_grows(target.x.abs(), y.abs(), target.x.abs(), parts * (cell_size / 2))
  product_grows(target.y.abs(), x.abs(), target.y.abs(), parts * (cell_size / 2))
}

// Her hand is in a cell once it has got to both the cell's column and its row.
spec fn first_touch(target: Offset, other: Offset) -> (Int, Int) {
  (x, y) = (other.x.abs() - cell_size / 2, other.y.abs() - cell_size / 2)
  if x <= 0 and y <= 0 { return (0, 1) }
  if y <= 0 or x > 0 and x * target.y.abs() >= y * target.x.abs() {
    (x, target.x.abs())
  } else {
    (y, target.y.abs())
  }
}
