import json
import test_tabs { BrowserTab, css, open_tab, role, wait }
import ../rules/examples { Example, fill }
import ../rules/plan { Plan }
import ../visitor { alley_garden, fields_in, heights_in, open_with, settle, text_of, type_in }

with test_tabs

test "the growing area follows her measurements" {
  tab = open_with(alley_garden())
  type_in(tab, "Chair width", "70")
  expect text_of(tab, "#usable") == "0.48 m²" and tab.value("Chair width slider") == "70"

  tab.type("Side reach slider", "25")
  type_in(tab, "Front reach", "0")
  expect text_of(tab, "#usable") == "0.24 m²" and tab.value("Side reach") == "25"
}

test "each field sets its own measurement, from one end of its range to the other" {
  tab = open_with(alley_garden())
  type_in(tab, "Highest soil", "150")
  for measure in Measure.all {
    for centimeters in [measure.most, measure.least] {
      type_in(tab, measure.label, "{centimeters}")
      expect tab.value("{measure.label} slider") == "{centimeters}"
    }
  }

  tab.reload()
  expect Measure.all.map(measure => tab.value(measure.label))
    == ["50", "70", "90", "0", "0", "0", "0"]
}

test "a measurement that's out of range or isn't a number is turned down" {
  tab = open_with(alley_garden())
  type_in(tab, "Chair width", "650")
  expect tab.is_visible("Chair width can be from 50 to 100 cm.")
  expect tab.value("Chair width") == "65"

  type_in(tab, "Chair length", "long")
  expect tab.value("Chair length slider") == "110"
}

test "a wider range of heights takes in the low bed and the high one" {
  tab = open_with(alley_garden())
  tab.type("Lowest soil slider", "10")
  settle()
  expect text_of(tab, "#heights") == "10 to 100 cm"
  expect text_of(tab, "#unreachable dd") == "0.40 m² | 0.00 m² | 0.06 m²"

  tab.type("Highest soil slider", "130")
  settle()
  expect text_of(tab, "#usable") == "0.58 m²"
}

test "a chair that crosses lawn gets all round the bed, and gravel makes no difference here" {
  tab = open_with(alley_garden())
  tab.click("I can cross gravel")
  settle()
  expect text_of(tab, "#usable") == "0.40 m²"
  tab.click("I can cross lawn")
  settle()
  expect text_of(tab, "#usable") == "0.80 m²"
}

test "a turning space that's less than the chair's diagonal is pointed out" {
  tab = open_with(alley_garden())
  expect tab.count(css("#turning-note")) == 0
  type_in(tab, "Turning space", "100")
  expect text_of(tab, "#turning-note") == "A chair this size needs 128 cm, so the plan uses that."
}

test "another tab's change shows in the form" {
  first = open_with(alley_garden())
  second = open_tab("/")
  second.type("Lowest soil slider", "25")
  settle()
  expect first.value("Lowest soil slider") == "25" and first.value("Lowest soil") == "25"
}

test "the diagram is drawn to her measurements" {
  tab = open_with(alley_garden())
  type_in(tab, "Chair width", "70")
  type_in(tab, "Front reach", "20")
  expect tab.attribute(css(".diagram .arms-length"), "d") == "M0 -90A75 90 0 0 1 0 90z"
  expect tab.count(css(".diagram .footprint[width='110'][height='70']")) == 1
  expect tab.attribute(css(".diagram .turning"), "r") == "75"
}

test "a field's hint shows when the keyboard gets to it" {
  tab = open_with(alley_garden())
  tab.focus("How it works")
  tab.press("tab")
  wait(1s)
  expect tab.is_focused("Chair width")
  expect tab.texts(role(:tooltip)) == ["Across the wheels, with the hand rims"]
}

const type_a_number = "Type a number, such as 66.5 or 26 in."
const heights_cross = "The lowest soil can't be above the highest."

fn open_courtyard() -> BrowserTab { open_with(Example.courtyard.plan()) }

test "a field takes decimals and units, and then shows the whole number that's kept" {
  set_time_limit(120s)
  tab = open_courtyard()
  for (typed, shown) in [
    ("66.8", "67"), ("66,75 cm", "67"), (" 668MM ", "67"), ("66.9cm", "67"), ("25.5 in", "65"),
    (`27.5"`, "70"), ("72", "72"), ("71.9", "72"),
  ] {
    type_in(tab, "Chair width", typed)
    expect tab.value("Chair width") == shown and tab.value("Chair width slider") == shown
    expect not tab.is_visible(type_a_number)
  }
}

test "a chair that's any wider than a gap isn't sent through it" {
  var walled = Plan(30, 50)
  walled.place_door(10, 9)
  fill(edit walled, :wall, 0, 20, 30, 10)
  fill(edit walled, :paving, 10, 20, 7, 10)
  (typed, ground, detail) = each(
    ("27.5 in", "12.70 m²", "Tight, with 0 cm to spare."),
    ("70.8", "6.15 m²", "1 cm too narrow for your chair."),
    ("70.01", "6.15 m²", "1 cm too narrow for your chair."),
  )
  tab = open_with(walled)
  type_in(tab, "Chair width", typed)
  expect tab.texts(css("#travel dd"))[0] == ground
  expect tab.texts(css(".findings li div")).has("Pinch point, 70 cm {detail}")
}

// Sees the notice come and go, so that the last entry's can't pass for this one's.
fn expect_refusal(tab: BrowserTab, field: Str, typed: Str, told: Str) {
  before = (fields_in(tab), tab.stored(:local, "chair"))
  type_in(tab, field, typed)
  expect tab.is_visible(told)
  expect (fields_in(tab), tab.stored(:local, "chair")) == before
  wait(10s)
  expect not tab.is_visible(told)
}

test "a refused entry gets its notice, and changes nothing" {
  set_time_limit(120s)
  tab = open_courtyard()
  for typed in ["wide", "", "-66", "66.555", "1e2", "2 ft", "25 1/2 in", "66 cm cm"] {
    expect_refusal(tab, "Chair width", typed, type_a_number)
  }

  for typed in ["40 in", "19 in", "49.9", "100.01", "99999999999999999999"] {
    expect_refusal(tab, "Chair width", typed, "Chair width can be from 50 to 100 cm.")
  }

  expect tab.value("Chair width") == "65" and text_of(tab, "#usable") == "6.98 m²"
  type_in(tab, "Chair width", "500 mm")
  expect tab.value("Chair width") == "50"
  type_in(tab, "Chair width", "100.00")
  expect tab.value("Chair width") == "100"
}

test "no field asks a phone for a keyboard without letters" {
  tab = open_with(alley_garden())
  for measure in Measure.all {
    expect tab.attribute(measure.label, "inputmode") is none
    expect tab.attribute(measure.label, "type") is none
  }
}

test "she can type her soil heights, and the slider follows them" {
  set_time_limit(120s)
  tab = open_courtyard()
  type_in(tab, "Lowest soil", "22 in")
  expect heights_in(tab) == "56 100 56 100" and text_of(tab, "#usable") == "4.82 m²"
  expect tab.texts(css("#unreachable dd"))[1] == "6.44 m²"

  type_in(tab, "Highest soil", "50 in")
  expect heights_in(tab) == "56 127 56 127" and text_of(tab, "#usable") == "5.11 m²"
  expect tab.texts(css("#unreachable dd"))[2] == "0.00 m²"

  tab.type("Lowest soil slider", "40")
  settle()
  expect heights_in(tab) == "40 127 40 127" and text_of(tab, "#usable") == "7.27 m²"
}

test "heights that would cross are refused, and equal ones are kept" {
  tab = open_courtyard()
  expect_refusal(tab, "Lowest soil", "101", heights_cross)
  expect_refusal(tab, "Highest soil", "39", heights_cross)
  expect_refusal(tab, "Lowest soil", "151", "Lowest soil can be from 0 to 150 cm.")
  expect_refusal(tab, "Highest soil", "150.01", "Highest soil can be from 0 to 150 cm.")
  expect_refusal(tab, "Lowest soil", "151.555", type_a_number)
  expect heights_in(tab) == "40 100 40 100"

  type_in(tab, "Lowest soil", "100")
  expect heights_in(tab) == "100 100 100 100"
}

// This tab is frozen, and doesn't hear that another has changed the highest soil from 100 to 62.
fn open_out_of_date() -> BrowserTab {
  tab = open_with(alley_garden())
  theirs = Chair { heights: HeightRange { lowest: 40, highest: 62 } }
  tab.store(:local, "chair", json.encode(theirs), is_heard: false)
  tab
}

test "changing one height leaves the other as another tab saved it" {
  tab = open_out_of_date()
  type_in(tab, each("Lowest soil", "Lowest soil slider"), "30")
  expect heights_in(tab) == "30 62 30 62"
}

test "a height can't cross the one that another tab saved" {
  tab = open_out_of_date()
  type_in(tab, each("Lowest soil", "Lowest soil slider"), "80")
  expect tab.is_visible(heights_cross) and heights_in(tab) == "40 62 40 62"
}

test "a click on a hint that covers its slider only closes the hint" {
  tab = open_with(alley_garden())
  tab.focus("How it works")
  tab.press("tab")
  wait(1s)
  (tip, slider) = (tab.bounding_box(role(:tooltip)), tab.bounding_box("Chair width slider"))
  expect tip.overlaps(slider)

  tab.point_at(role(:tooltip), 20.0, slider.y + slider.height / 2.0 - tip.y)
  tab.pointer_down()
  tab.pointer_up()
  wait(1s)
  expect tab.texts(role(:tooltip)) == [] and tab.value("Chair width") == "65"
}
