import json
import test_tabs { css }
import ../rules/plan { Plan }
import ../visitor {
  alley_garden, choose_opening, door_in, drag, open_with, openings, opening_in, settle, text_of,
}

with test_tabs

test "a new size is used only once it's applied" {
  tab = open_with(alley_garden())
  tab.click("Size and door")
  tab.type("Out from the house", "30")
  tab.press("escape")
  tab.click("Size and door")
  expect tab.value("Out from the house") == "50" and tab.is_disabled("Undo")

  tab.type("Along the house", "20")
  tab.type("Out from the house", "30")
  tab.type("Door's clear width", "12")
  tab.type("Door from the left", "8")
  expect tab.texts(css(".setting span:last-child")) == ["2.0 m", "3.0 m", "120 cm", "0.8 m"]
  tab.click("Apply")
  settle()

  // What's left is 7 by 3 cells of one bed, and 3 by 2 of another.
  expect text_of(tab, "#share").ends_with("of 0.27 m² of soil")
  expect door_in(tab) == "translate(80 0)"
  expect tab.attribute(css(".door rect"), "width") == "120"
}

test "how the door opens can be undone, and stays when she moves the door, resizes or reloads" {
  set_time_limit(120s)
  choice = each(openings[1..])
  tab = open_with(Plan(30, 30))
  choose_opening(tab, choice)
  tab.click("Undo")
  expect opening_in(tab) == "Slides or opens in" and tab.is_disabled("Undo")

  tab.click("Redo")
  drag(tab, (12, -1), (22, -1))
  expect door_in(tab) == "translate(200 0)" and opening_in(tab) == choice

  tab.click("Size and door")
  tab.type("Along the house", "20")
  tab.click("Apply")
  tab.reload()
  expect door_in(tab) == "translate(110 0)" and opening_in(tab) == choice
}

test "the form follows a choice that's made in another tab" {
  var plan = Plan(30, 30)
  tab = open_with(plan)
  plan.door.opening = :pair
  tab.store(:local, "plan", json.encode(plan), is_heard: false)
  tab.click("Size and door")
  tab.type("Along the house", "40")
  tab.click("Apply")
  expect opening_in(tab) == "A pair that opens out"
}
