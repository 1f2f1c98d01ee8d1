// Helpers for using the page in tests.
import json
import test_tabs { BrowserTab, css, open_blank_tab, open_tab, wait }
import ./rules/chair { Chair }
import ./rules/examples { fill }
import ./rules/measures { Measure }
import ./rules/plan { Plan }
import ./rules/sketches { covered_in }
import ./state/plan_file { PlanFile }

// Opens the page in a browser that has stored these texts, which needn't be readable.
pub fn open_stored(layout: Text?, gardener: Text?, on_phone: Bool = false) -> BrowserTab {
  tab = open_blank_tab()
  if on_phone {
    tab.add_touch_screen()
    tab.resize(390, 800)
  }

  if layout is some(text) { tab.store(:local, "plan", text) }
  if gardener is some(text) { tab.store(:local, "chair", text) }
  tab.visit("/")
  settle()
  tab
}

pub fn open_with(layout: Plan, gardener: Chair = Chair {}, on_phone: Bool = false) -> BrowserTab {
  open_stored(json.encode(layout), json.encode(gardener), on_phone: on_phone)
}

pub fn file_of(layout: Plan, gardener: Chair = Chair {}) -> Text {
  json.encode(PlanFile { plan: layout, chair: gardener })
}

pub fn open_file(tab: BrowserTab, contents: [u8]) {
  tab.add_file("patio.json", "application/json", contents)
  tab.type(css("input[type=file]"), "patio.json")
  settle()
}

// Saves a file, and opens it in another browser.
pub fn open_elsewhere(home: BrowserTab) -> BrowserTab {
  home.click("Save")
  away = open_tab("/", browser: "laptop")
  open_file(away, home.downloads()[0].body)
  away
}

// Waits for the survey.
pub fn settle() { wait(100ms) }

pub fn type_in(tab: BrowserTab, field: Str, text: Str) {
  tab.type(field, text)
  tab.press("enter")
  settle()
}

pub const openings: List<Text> = [
  "Slides or opens in",
  "Opens out, hinged left",
  "Opens out, hinged right",
  "A pair that opens out",
]

pub fn choose_opening(tab: BrowserTab, choice: Str) {
  tab.click("Size and door")
  tab.click(choice)
  tab.click("Apply")
  settle()
}

pub fn opening_in(tab: BrowserTab) -> Text {
  tab.click("Size and door")
  checked = openings.filter(choice => tab.is_checked(choice))
  tab.press("escape")
  checked.join(" | ")
}

// Moves the pointer to the middle of a cell.
pub fn point(tab: BrowserTab, column: Int, row: Int) {
  tab.point_at(css("#plan"), F64(column * 10 + 5), F64(row * 10 + 5))
}

pub fn drag(tab: BrowserTab, from: (Int, Int), to: (Int, Int)) {
  point(tab, from.0, from.1)
  tab.pointer_down()
  point(tab, to.0, to.1)
  tab.pointer_up()
  settle()
}

pub fn send_to(tab: BrowserTab, column: Int, row: Int) {
  point(tab, column, row)
  tab.pointer_down()
  tab.pointer_up()
  settle()
}

// Scrolls the target as near as it goes to the middle of the window.
pub fn bring_into_view(tab: BrowserTab, target: Str) {
  tab.hover(target)
  tab.scroll_by(target, 0.0, tab.bounding_box(target).y - 400.0)
}

// Drags a finger from a point of the target, and returns whether that scrolled the page.
pub fn swipe(tab: BrowserTab, target: Str, from: (F64, F64), by: (F64, F64)) -> ignorable Bool {
  bring_into_view(tab, target)
  tab.finger_down(target, from.0, from.1)
  top = tab.bounding_box(css("h1")).y
  tab.finger_move(target, from.0 + by.0, from.1 + by.1)
  has_scrolled = tab.bounding_box(css("h1")).y != top
  tab.finger_up()
  settle()
  has_scrolled
}

const soil_slider = "Soil height that you can work at"

// The slider that sets a measurement, and how many pixels along it the handle is for that value.
// Handles are 16 pixels wide, and the soil slider's point at their values with their inner edges.
pub fn handle_for(tab: BrowserTab, measure: Measure, centimeters: Int) -> (Text, F64) {
  (slider, start, unused) = match measure {
    :lowest_soil => ("{soil_slider}", 8.0, 32.0)
    :highest_soil => ("{soil_slider}", 24.0, 32.0)
    else => ("{measure.label} slider", 8.0, 16.0)
  }

  target = css("[aria-label='{slider}']")
  share = F64(centimeters - measure.least) / F64(measure.most - measure.least)
  (target, start + share * (tab.bounding_box(target).width - unused))
}

// Drags a measurement's handle with a finger, from where it is.
pub fn slide(tab: BrowserTab, measure: Measure, to: Int) {
  from = tab.value("{measure.label} slider").to_int() else panic("a slider holds a number")
  (slider, start) = handle_for(tab, measure, from)
  swipe(tab, slider, (start, 12.0), (handle_for(tab, measure, to).1 - start, 0.0))
}

pub fn fields_in(tab: BrowserTab) -> Text {
  Measure.all.map(measure => tab.value(measure.label)).join(" ")
}

// What the two soil fields show, and then where the two handles are.
pub fn heights_in(tab: BrowserTab) -> Text {
  ["Lowest soil", "Highest soil", "Lowest soil slider", "Highest soil slider"]
    .map(name => tab.value(name))
    .join(" ")
}

pub fn text_of(tab: BrowserTab, selector: Str) -> Text { tab.texts(css(selector)).join(" | ") }

// The ground that she gets to, and the usable area.
pub fn areas_in(tab: BrowserTab) -> (Text, Text) {
  (tab.texts(css("#travel dd"))[0], text_of(tab, "#usable"))
}

// The titles of the trouble spots.
pub fn listed(tab: BrowserTab) -> List<Text> { tab.texts(css(".findings b")) }

pub fn door_in(tab: BrowserTab) -> Text { tab.attribute(css(".door"), "transform") else "" }

// The path of one of the plan's layers.
pub fn drawn(tab: BrowserTab, layer: Str) -> Text {
  tab.attribute(css("#plan path.{layer}"), "d") else panic("that layer has no path")
}

// A 2 m square by the door, with an alley 70 cm wide and 2 m long that leads away from it. The
// alley has a bed of 80 cells on its right, one of 12 that's too low and one of 6 that's too high.
// In the far corner are 64 cells of paving, which are cut off.
pub fn alley_garden() -> Plan {
  var garden = covered_in(:lawn, 30, 50)
  garden.place_door(5, 9)
  fill(edit garden, :paving, 0, 0, 20, 20)
  fill(edit garden, :paving, 6, 20, 7, 20)
  fill(edit garden, :bed(60), 13, 27, 10, 8)
  fill(edit garden, :bed(10), 3, 28, 3, 4)
  fill(edit garden, :bed(130), 3, 33, 3, 2)
  fill(edit garden, :paving, 22, 42, 8, 8)
  garden
}
