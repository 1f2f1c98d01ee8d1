import test_tabs { css }
import ../rules/sketches { terrace }
import ../visitor { choose_opening, drawn, open_with }

with test_tabs

test "each leaf is drawn with its swing, and they're marked if the door can't open" {
  tab = open_with(terrace(8))
  expect tab.count(css(".leaf, .swing")) == 0

  choose_opening(tab, "Opens out, hinged left")
  expect drawn(tab, "swing") == "M200 0H290A90 90 0 0 1 200 90z"
  expect tab.count(css(".blocked .leaf[x='190'][width='10'][height='90']")) == 1

  choose_opening(tab, "Opens out, hinged right")
  expect drawn(tab, "swing") == "M290 0H200A90 90 0 0 0 290 90z"
  expect tab.count(css(".blocked .leaf[x='290'][width='10'][height='90']")) == 1

  choose_opening(tab, "A pair that opens out")
  expect tab.count(css(".leaf[height='50']")) == 2 and tab.count(css(".open-door.blocked")) == 0
  expect tab.count(css(".swing[d='M200 0H250A50 50 0 0 1 200 50z']")) == 1
  expect tab.count(css(".swing[d='M290 0H240A50 50 0 0 0 290 50z']")) == 1
}
