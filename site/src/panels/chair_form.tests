import test_tabs { BrowserTab, css, open_tab, role, wait }
import ../visitor { alley_garden, open_with, settle, text_of }

with test_tabs

fn type_in(tab: BrowserTab, field: Str, text: Str) {
  tab.type(field, text)
  tab.press("enter")
  settle()
}

test "the growing area follows her measurements" {
  tab = open_with(alley_garden())
  type_in(tab, "Chair width", "70")
  expect text_of(tab, "#usable") == "0.48 m²" and tab.value("Chair width slider") == "70"

  tab.type("Side reach slider", "25")
  type_in(tab, "Front reach", "0")
  expect text_of(tab, "#usable") == "0.24 m²" and tab.value("Side reach") == "25"
}

test "each field sets its own measurement, from one end of its range to the other" {
  tab = open_with(alley_garden())
  for measure in Measure.all {
    for centimeters in [measure.most, measure.least] {
      type_in(tab, measure.label, "{centimeters}")
      expect tab.value("{measure.label} slider") == "{centimeters}"
    }
  }

  tab.reload()
  expect Measure.all.map(measure => tab.value(measure.label)) == ["50", "70", "90", "0", "0"]
}

test "a measurement that's out of range or isn't a number is turned down" {
  tab = open_with(alley_garden())
  type_in(tab, "Chair width", "650")
  expect tab.is_visible("Chair width can be from 50 to 100 cm.")
  expect tab.value("Chair width") == "65"

  type_in(tab, "Chair length", "long")
  expect tab.value("Chair length slider") == "110"
}

test "a wider range of heights takes in the low bed and the high one" {
  tab = open_with(alley_garden())
  tab.type("Lowest soil", "10")
  settle()
  expect text_of(tab, "#heights") == "10 to 100 cm"
  expect text_of(tab, "#unreachable dd") == "0.40 m² | 0.00 m² | 0.06 m²"

  tab.type("Highest soil", "130")
  settle()
  expect text_of(tab, "#usable") == "0.58 m²"
}

test "a chair that crosses lawn gets all round the bed, and gravel makes no difference here" {
  tab = open_with(alley_garden())
  tab.click("I can cross gravel")
  settle()
  expect text_of(tab, "#usable") == "0.40 m²"
  tab.click("I can cross lawn")
  settle()
  expect text_of(tab, "#usable") == "0.80 m²"
}

test "a turning space that's less than the chair's diagonal is pointed out" {
  tab = open_with(alley_garden())
  expect tab.count(css("#turning-note")) == 0
  type_in(tab, "Turning space", "100")
  expect text_of(tab, "#turning-note") == "A chair this size needs 128 cm, so the plan uses that."
}

test "another tab's change shows in the form" {
  first = open_with(alley_garden())
  second = open_tab("/")
  second.type("Lowest soil", "25")
  settle()
  expect first.value("Lowest soil") == "25"
}

test "the diagram is drawn to her measurements" {
  tab = open_with(alley_garden())
  type_in(tab, "Chair width", "70")
  type_in(tab, "Front reach", "20")
  expect tab.attribute(css(".diagram .arms-length"), "d") == "M0 -90A75 90 0 0 1 0 90z"
  expect tab.count(css(".diagram .footprint[width='110'][height='70']")) == 1
  expect tab.attribute(css(".diagram .turning"), "r") == "75"
}

test "a field's hint shows when the keyboard gets to it" {
  tab = open_with(alley_garden())
  tab.focus("How it works")
  tab.press("tab")
  wait(1s)
  expect tab.is_focused("Chair width")
  expect tab.texts(role(:tooltip)) == ["Across the wheels, with the hand rims"]
}
