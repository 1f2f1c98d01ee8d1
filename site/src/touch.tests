import test_tabs { BrowserTab, css }
import ./rules/chair { Chair }
import ./rules/examples { Example }
import ./rules/measures { Measure }
import ./rules/plan { Plan }
import ./visitor { bring_into_view, fields_in, handle_for, open_with, settle, swipe, text_of }

with test_tabs

test "a swipe down from a slider scrolls the page, and leaves her measurements alone" {
  set_time_limit(120s)
  tab = open_with(Example.courtyard.plan(), gardener: Chair { width: 70 }, on_phone: true)
  for (measure, place) in [
    (Measure.width, 54),
    (:width, 71),
    (:side_reach, 92),
    (:highest_soil, 71),
  ] {
    (slider, x) = handle_for(tab, measure, place)
    expect swipe(tab, slider, (x, 12.0), (0.0, 200.0))
    expect fields_in(tab) == "70 110 150 30 55 40 100"
  }

  for _ in 0..2 {
    expect tab.value("Chair width") == "70" and text_of(tab, "#usable") == "7.54 m²"
    expect tab.texts(css(".findings small"))[0] == "10 cm too narrow for your chair."
    tab.reload()
    settle()
  }
}

type Panel = chair | tools | size

// A phone that shows this panel's sliders, with their names. It fails if the page has any other.
fn Panel.open(self) -> (BrowserTab, List<Text>) {
  tab = open_with(Plan(30, 30), on_phone: true)
  tab.tap(css(".tools button", text: "Bed"))
  tab.tap("Brush")
  in_form = Measure.all.map(measure => "{measure.label} slider")
  in_tools: List<Text> = ["Brush width", "Bed height"]
  in_size: List<Text> = [
    "Door from the left", "Along the house", "Out from the house", "Door's clear width",
  ]
  if self == :size { tab.tap("Size and door") }
  expect tab.bounding_boxes(css("input[type=range]")).size
    == in_form.size + in_tools.size + if self == :size { in_size.size } else { 0 }

  (
    tab,
    match self {
      :chair => in_form
      :tools => in_tools
      :size => in_size
    },
  )
}

// The sliders, and all that the page says and has saved.
fn state_of(tab: BrowserTab, sliders: [Text]) -> (List<Text>, Text, Text?) {
  (sliders.map(name => tab.value(name)), text_of(tab, ".app"), tab.stored(:local, "chair"))
}

test "no swipe that could scroll changes any slider, wherever on it the finger lands" {
  set_time_limit(240s)
  (tab, sliders) = each(Panel.all).open()
  before = state_of(tab, sliders)
  for slider in sliders {
    width = tab.bounding_box(slider).width

    // At 45 degrees, the browser both scrolls and moves the handle.
    for (share, right, down) in [
      (0.1, 0.0, -120.0), (0.35, 30.0, 120.0), (0.6, -40.0, -40.0), (0.9, -40.0, -120.0),
    ] {
      swipe(tab, slider, ((share * width).round(), 12.0), (right, down))
      expect state_of(tab, sliders) == before
    }
  }
}

test "a swipe that has begun to scroll changes nothing when it curves sideways" {
  (tab, sliders) = Panel.chair.open()
  before = state_of(tab, sliders)
  bring_into_view(tab, "Highest soil slider")
  tab.finger_down("Highest soil slider", 20.0, 12.0)
  for (x, y) in [(35.0, -8.0), (57.0, -20.0), (130.0, -32.0)] {
    tab.finger_move("Highest soil slider", x, y)
  }

  tab.finger_up()
  settle()
  expect state_of(tab, sliders) == before
}

test "a finger can drag each slider sideways, either way" {
  set_time_limit(120s)
  (tab, sliders) = each(Panel.all).open()
  for slider in sliders {
    for way in [1, -1] {
      middle = tab.bounding_box(slider).width / 2.0
      was = tab.value(slider).to_int() else panic("a slider holds a number")
      swipe(tab, slider, (middle, 12.0), (F64(way) * middle * 0.8, 5.0))
      expect tab.value(slider).to_int() is some(now) and (now - was) * way > 0
    }
  }
}

test "two fingers on sliders change nothing, even if they pinch sideways" {
  (tab, sliders) = Panel.chair.open()
  before = state_of(tab, sliders)
  bring_into_view(tab, sliders[0])
  tab.finger_down(sliders[0], 150.0, 12.0)
  tab.finger_down(sliders[1], 200.0, 12.0, finger: 2)
  tab.finger_move(sliders[0], 50.0, 12.0)
  tab.finger_move(sliders[1], 300.0, 12.0, finger: 2)
  tab.finger_up()
  tab.finger_up(finger: 2)
  settle()
  expect state_of(tab, sliders) == before
}
