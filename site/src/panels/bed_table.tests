import test_tabs { css }
import ../rules/plan { Plan }
import ../visitor { alley_garden, open_with, text_of }

with test_tabs

test "each bed has a row whose parts add up, and a label on the plan" {
  tab = open_with(alley_garden())
  expect tab.texts(css(".beds tbody tr")) == [
    "A 60 cm 0.80 m² 0.40 m² 0.40 m² 50% Part of it is too far",
    "B 10 cm 0.12 m² 0.00 m² 0.12 m² 0% Too low for you",
    "C 130 cm 0.06 m² 0.00 m² 0.06 m² 0% Too high for you",
  ]
  expect text_of(tab, ".bed-label") == "A 60 | B 10 | C 130"

  tab.click("Height")
  expect text_of(tab, ".beds tbody b") == "B | A | C"
}

test "with no beds, the table says how to add one" {
  tab = open_with(Plan(30, 30))
  expect tab.has_text(css(".beds"), "There are no beds yet.")
}
