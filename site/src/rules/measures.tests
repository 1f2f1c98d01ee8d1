import ./chair { HeightRange }

fn kept_of(measure: Measure, typed: Str) -> Int {
  var mine = Chair { heights: HeightRange { lowest: 0, highest: 150 } }
  measure.enter(edit mine, typed)
  measure.of(mine)
}

test kept_of {
  :width, "70.01"         => 71
  :width, "700 mm"        => 70
  :length, "43 in"        => 110
  :turning_space, "150.1" => 151
  :turning_space, "50 in" => 127
  :front_reach, "30.99"   => 30
  :side_reach, "22 in"    => 55
  :lowest_soil, "55.1"    => 56
  :highest_soil, "119.9"  => 119
}

test "the limits are for what's typed, and not for what it would round to" {
  measure = each(Measure.all)
  expect kept_of(measure, "{measure.least}.00") == measure.least
  expect kept_of(measure, "{measure.most}0 mm") == measure.most
  expect kept_of(measure, "{measure.most}0.01 mm") fails Refusal.outside_limits
  if measure.least > 0 {
    expect kept_of(measure, "{measure.least - 1}9.99 mm") fails Refusal.outside_limits
  }
}

test "the heights can meet, and can't cross" {
  var mine = Chair {}
  expect Measure.lowest_soil.enter(edit mine, "100.01") fails Refusal.heights_cross
  expect Measure.highest_soil.enter(edit mine, "39.99") fails Refusal.heights_cross
  expect mine == Chair {}

  Measure.lowest_soil.enter(edit mine, "99.01")
  Measure.highest_soil.enter(edit mine, "100.99")
  expect mine.heights == HeightRange { lowest: 100, highest: 100 }
}
