import json
import test_tabs { BrowserTab, css, wait }
import ./plan_file { PlanFile }
import ../rules/chair { Chair, HeightRange }
import ../rules/examples { Example }
import ../rules/plan { Plan }
import ../rules/sketches { paved_patio }
import ../visitor {
  door_in, drawn, fields_in, file_of, handle_for, open_file, open_with, point, settle, slide,
  text_of,
}

with test_tabs

fn open_phone() -> BrowserTab { open_with(Example.courtyard.plan(), on_phone: true) }

test "a width that's dragged by finger stays, even if she had half typed another" {
  set_time_limit(120s)
  tab = open_phone()
  if each(false, true) { tab.type("Chair width", "60") }
  slide(tab, :width, 80)
  expect tab.value("Chair width") == "80" and text_of(tab, "#usable") == "5.91 m²"

  tab.tap("Chair length")
  settle()
  expect tab.value("Chair width") == "80" and text_of(tab, "#usable") == "5.91 m²"

  tab.reload()
  settle()
  expect tab.value("Chair width") == "80" and text_of(tab, "#usable") == "5.91 m²"
}

test "a soil height that's dragged by finger stays too" {
  tab = open_phone()
  tab.type("Highest soil", "90")
  slide(tab, :highest_soil, 124)
  tab.tap("Lowest soil")
  settle()
  expect fields_in(tab) == "65 110 150 30 55 40 124" and text_of(tab, "#usable") == "7.27 m²"
}

// The fields show just these measurements, they're what's saved, and moving on changes nothing.
fn expect_kept(tab: BrowserTab, kept: Chair) {
  for _ in 0..2 {
    expect fields_in(tab) == Measure.all.map(measure => "{measure.of(kept)}").join(" ")
    expect json.try_decode<Chair>(tab.stored(:local, "chair") else "") == kept
    tab.press("tab")
    settle()
  }
}

test "whatever is half typed, a finger's drag takes or refuses it, and then sets its own slider" {
  set_time_limit(240s)
  tab = open_with(Plan(30, 30), on_phone: true)
  dragged = each(Measure.all)
  to = dragged.of(Chair {}) + 20
  for (field, typed) in [(dragged, "90"), (dragged, "wide"), (Measure.front_reach, "5 in")] {
    tab.store(:local, "chair", json.encode(Chair {}))
    tab.reload()
    tab.type(field.label, typed)
    slide(tab, dragged, to)
    expect tab.is_visible("Type a number, such as 66.5 or 26 in.") == (typed == "wide")

    var kept = Chair { front_reach: if typed == "5 in" { 12 } else { 30 } }
    dragged.enter(edit kept, "{to}")
    expect_kept(tab, kept)
  }
}

test "nothing that's half typed outlasts a file's chair, or the return of her own" {
  set_time_limit(120s)
  by_finger = each(false, true)
  tab = open_with(Plan(30, 30), on_phone: by_finger)
  open_file(tab, file_of(Plan(30, 30), gardener: Chair { width: 80 }))

  // What she types before she takes the file's chair is part of her own.
  for (typed, button, width) in [("60", "Use that chair", 80), ("90", "Bring mine back", 60)] {
    tab.type("Chair width", typed)
    if by_finger { tab.tap(button) } else { tab.click(button) }
    wait(1s)
    expect_kept(tab, Chair { width })
  }
}

test "a click that ends an entry acts on the cell that was pointed at" {
  set_time_limit(120s)
  (typed, kept) = each(("160", "160"), ("48 in", "122"))
  tool = each("Wall", "Try a spot")
  tab = open_with(paved_patio())
  tab.click(tool)
  tab.type("Chair length", typed)
  point(tab, 8, 9)
  expect text_of(tab, ".readout").starts_with("0.8 m across, 0.9 m out")

  tab.pointer_down()
  tab.pointer_up()
  settle()
  expect tab.value("Chair length") == kept and tab.value("Chair length slider") == kept
  if tool == "Wall" {
    expect drawn(tab, "wall") == "M80 90H90v10H80z"
  } else {
    expect (tab.attribute(css(".target"), "transform") else "").starts_with("translate(85 95)")
  }
}

test "a click that ends an entry turns on the switch that was pointed at" {
  tab = open_with(Example.courtyard.plan())
  tab.type("Turning space", "120")
  tab.point_at("I can cross lawn", 10.0, 10.0)
  tab.pointer_down()
  tab.pointer_up()
  expect_kept(tab, Chair { turning_space: 120, crosses_lawn: true })
  expect tab.is_checked("I can cross lawn")
}

type Device = laptop | narrow_window | phone

// A mouse's button stays down for long enough that a survey could come back meanwhile.
fn Device.press(self, tab: BrowserTab, target: Str, x: F64, y: F64, slide_to: F64? = none) {
  if self == :phone {
    tab.finger_down(target, x, y)
    if slide_to is some(end) { tab.finger_move(target, end, y) }
    tab.finger_up()
  } else {
    tab.point_at(target, x, y)
    tab.pointer_down()
    settle()
    if slide_to is some(end) { tab.point_at(target, end, y) }
    tab.pointer_up()
  }

  wait(1s)
}

type Target = spot | tool | cell | door | lawn | gravel | field | slider | soil_handle | save

// Presses the target, and expects what it should do. `kept` has already taken her entry.
fn Target.expect_to_act(self, tab: BrowserTab, device: Device, edit kept: Chair) {
  match self {
    :spot => {
      device.press(tab, css("#plan"), 85.0, 95.0)
      expect (tab.attribute(css(".target"), "transform") else "").starts_with("translate(85 95)")
    }
    :tool => {
      device.press(tab, "Wall", 20.0, 20.0)
      expect text_of(tab, ".tools [aria-pressed=true]") == "Wall"
    }
    :cell => {
      device.press(tab, css("#plan"), 485.0, 395.0)
      expect drawn(tab, "wall") == "M480 390H490v10H480z"
    }
    :door => {
      device.press(tab, css("#plan"), 205.0, -15.0, slide_to: 305.0)
      expect door_in(tab) == "translate(300 0)"
    }
    :lawn => {
      device.press(tab, "I can cross lawn", 10.0, 10.0)
      kept.crosses_lawn = true
    }
    :gravel => {
      device.press(tab, css("label", text: "I can cross gravel"), 100.0, 10.0)
      kept.crosses_gravel = true
    }
    :field => {
      device.press(tab, "Side reach", 20.0, 15.0)
      expect tab.is_focused("Side reach")
    }
    :slider | :soil_handle => {
      measure: Measure = if self == :slider { :side_reach } else { :highest_soil }
      (slider, from) = handle_for(tab, measure, measure.of(kept))
      device.press(tab, slider, from, 12.0, slide_to: handle_for(tab, measure, 80).1)
      measure.enter(edit kept, "80")
    }
    :save => {
      device.press(tab, "Save", 15.0, 15.0)
      expect json.decode<PlanFile>(tab.downloads()[0].text()).chair == kept
    }
  }
}

test "whatever she presses, by mouse or by finger, acts as her entry is taken or refused" {
  set_time_limit(240s)
  (device, is_refused) = (each(Device.all), each(false, true))
  tab = open_with(paved_patio(), on_phone: device == :phone)
  if device == :narrow_window { tab.resize(390, 800) }
  var kept = Chair {}
  for target in Target.all {
    // A length moves the plan, the turning note and the results. A refusal's notice covers things.
    length = if kept.length == 160 { 70 } else { 160 }
    tab.type("Chair length", if is_refused { "long" } else { "{length}" })
    if not is_refused { kept.length = length }
    target.expect_to_act(tab, device, edit kept)
    expect tab.is_visible("Type a number, such as 66.5 or 26 in.") == is_refused
    expect_kept(tab, kept)
    if is_refused { tab.click("Dismiss") }
  }
}

test "a soil handle that she drags is the one she pointed at, though her entry moves it" {
  tab = open_with(paved_patio(), gardener: Chair {
    heights: HeightRange { lowest: 60, highest: 70 },
  })

  tab.type("Highest soil", "150")
  (slider, from) = handle_for(tab, :highest_soil, 70)
  Device.laptop.press(tab, slider, from, 12.0, slide_to: handle_for(tab, :highest_soil, 90).1)
  expect_kept(tab, Chair { heights: HeightRange { lowest: 60, highest: 90 } })
}

test "an entry isn't lost if she types in the next field before the button comes up" {
  tab = open_with(paved_patio())
  tab.type("Chair width", "70")
  tab.point_at("Side reach", 20.0, 15.0)
  tab.pointer_down()
  tab.type("Side reach", "40")
  tab.pointer_up()
  tab.press("enter")
  expect_kept(tab, Chair { width: 70, side_reach: 40 })
}

test "a press in the field that she's typing in doesn't end the entry" {
  tab = open_with(paved_patio())
  tab.type("Chair width", "7")
  tab.click("Chair width")
  wait(1s)
  expect tab.value("Chair width") == "7" and tab.value("Chair width slider") == "65"
}

test "Tab takes or refuses an entry, and a reload drops one that's half typed" {
  set_time_limit(120s)
  tab = open_with(Example.courtyard.plan())
  tab.type("Chair width", "27.5 in")
  tab.press("tab")
  settle()
  expect tab.value("Chair width") == "70" and text_of(tab, "#usable") == "7.54 m²"

  tab.type("Chair length", "2 ft")
  tab.press("tab")
  expect tab.value("Chair length") == "110"
  expect tab.is_visible("Type a number, such as 66.5 or 26 in.")

  tab.type("Side reach", "40")
  tab.reload()
  expect tab.value("Side reach") == "55" and tab.value("Chair width") == "70"
}

test "an entry is taken even if she lets go over a disabled button" {
  set_time_limit(120s)
  tab = open_with(Example.courtyard.plan())
  tab.type("Chair width", "70")
  tab.point_at(css("h1"), 20.0, 10.0)
  tab.pointer_down()

  // A test can't aim at a disabled control, so this measures from the title.
  (title, undo) = (tab.bounding_box(css("h1")), tab.bounding_box("Undo"))
  tab.point_at(css("h1"), undo.x + 10.0 - title.x, undo.y + 10.0 - title.y)
  settle()
  expect text_of(tab, "#usable") == "6.98 m²"

  tab.pointer_up()
  point(tab, 20, 20)
  settle()
  expect text_of(tab, "#usable") == "7.54 m²"
}
