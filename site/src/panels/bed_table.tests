import test_tabs { css }
import ../rules/examples { fill }
import ../rules/plan { Plan }
import ../rules/sketches { paved_patio }
import ../visitor { alley_garden, open_with, text_of }

with test_tabs

test "each bed has a row whose parts add up, and a label on the plan" {
  tab = open_with(alley_garden())
  expect tab.texts(css(".beds tbody tr")) == [
    "A 60 cm 0.80 m² 0.40 m² 0.40 m² 50% Part of it is too far",
    "B 10 cm 0.12 m² 0.00 m² 0.12 m² 0% Too low for you",
    "C 130 cm 0.06 m² 0.00 m² 0.06 m² 0% Too high for you",
  ]
  expect text_of(tab, ".bed-label") == "A 60 | B 10 | C 130"

  tab.click("Height")
  expect text_of(tab, ".beds tbody b") == "B | A | C"
}

test "with no beds, the table says how to add one" {
  tab = open_with(Plan(30, 30))
  expect tab.has_text(css(".beds"), "There are no beds yet.")
}

test "the table has 25 beds to a page, and the smallest pots have no label on the plan" {
  var plan = paved_patio()
  for i in 0..27 {
    fill(edit plan, :bed(70), 1 + 5 * (i % 9), 24 + 5 * (i / 9), if i is 0 | 26 { 3 } else { 2 }, 2)
  }

  tab = open_with(plan)
  expect text_of(tab, "#usable, #share") == "0.47 m² | 41% of 1.12 m² of soil"
  expect text_of(tab, ".bed-label") == "A 70 | A2 70"
  expect tab.texts(css(".beds tbody b")).join("") == "ABCDEFGHIJKLMNOPQRSTUVWXY"

  tab.click("Next page")
  expect text_of(tab, ".beds tbody b") == "Z | A2"
}
