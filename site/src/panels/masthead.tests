import test_tabs { css }
import ../rules/chair { Chair }
import ../visitor { alley_garden, door_in, open_with, settle, text_of }

with test_tabs

test "an example replaces the plan but not her chair, and Undo brings her own plan back" {
  tab = open_with(alley_garden(), gardener: Chair { width: 70 })
  tab.click("Start from…")
  tab.click("Empty patio")
  tab.click("Replace")
  settle()
  expect tab.is_visible("Paint a bed to start growing.") and tab.value("Chair width") == "70"

  tab.click("Undo")
  settle()
  expect text_of(tab, "#usable") == "0.48 m²"
}

test "a new size is used only once it's applied" {
  tab = open_with(alley_garden())
  tab.click("Size and door")
  tab.type("Out from the house", "30")
  tab.press("escape")
  tab.click("Size and door")
  expect tab.value("Out from the house") == "50" and tab.is_disabled("Undo")

  tab.type("Along the house", "20")
  tab.type("Out from the house", "30")
  tab.type("Door's clear width", "12")
  tab.type("Door from the left", "8")
  expect tab.texts(css(".setting span:last-child")) == ["2.0 m", "3.0 m", "120 cm", "0.8 m"]
  tab.click("Apply")
  settle()

  // What's left is 7 by 3 cells of one bed, and 3 by 2 of another.
  expect text_of(tab, "#share").ends_with("of 0.27 m² of soil")
  expect door_in(tab) == "translate(80 0)"
  expect tab.attribute(css(".door rect"), "width") == "120"
}
