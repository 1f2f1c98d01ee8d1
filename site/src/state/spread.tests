import test_tabs { css, open_blank_tab, wait }
import ../visitor { alley_garden, drawn, open_with, settle }

with test_tabs

test "a replay shades the ground by the door first, and ends with the whole survey" {
  tab = open_with(alley_garden())
  whole = drawn(tab, "dead-end")
  tab.click("Replay")
  wait(400ms)
  expect drawn(tab, "turning") != "" and not drawn(tab, "dead-end").contains(" 390H")
  expect drawn(tab, "out-of-reach") == "" and tab.count(css(".marker")) == 0

  tab.click("Replay")
  wait(2s)
  expect drawn(tab, "dead-end") == whole and tab.count(css(".marker")) == 3
}

test "nothing moves by itself for someone who prefers that" {
  tab = open_blank_tab()
  tab.set_reduced_motion(true)
  tab.visit("/")
  settle()
  expect tab.count(css(".marker")) == 5
}
