import test_tabs { css, open_tab }

with test_tabs

test "the page opens on the courtyard" {
  tab = open_tab("/")
  expect tab.is_visible(css("#plan"))
  expect tab.attribute(css(".door"), "transform") == "translate(120 0)"
  expect (tab.attribute(css("#plan .gravel"), "d") else "").starts_with("M480 220H720v10H480z")
}
