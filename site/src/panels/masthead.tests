import json
import test_tabs { css, open_blank_tab, open_tab, wait }
import ../rules/chair { Chair }
import ../rules/plan { Plan }
import ../rules/sketches { cell }
import ../visitor {
  alley_garden, door_in, drawn, file_of, open_elsewhere, open_file, open_stored, open_with, settle,
  text_of,
}

with test_tabs

test "an example replaces the plan but not her chair, and Undo brings her own plan back" {
  tab = open_with(alley_garden(), gardener: Chair { width: 70 })
  tab.click("Start from…")
  tab.click("Empty patio")
  tab.click("Replace")
  settle()
  expect tab.is_visible("Paint a bed to start growing.") and tab.value("Chair width") == "70"

  tab.click("Undo")
  settle()
  expect text_of(tab, "#usable") == "0.48 m²"
}

test "picking an example or opening a file doesn't by itself lose her patio" {
  tab = open_with(alley_garden())
  if each(true, false) {
    tab.click("Start from…")
    tab.click("Empty patio")
  } else {
    open_file(tab, file_of(Plan(20, 20)))
  }

  tab.reload()
  settle()
  expect text_of(tab, "#usable") == "0.40 m²"
}

test "if she keeps her patio, the file changes nothing and its chair isn't offered" {
  tab = open_with(alley_garden())
  open_file(tab, file_of(Plan(20, 20), gardener: Chair { width: 60 }))
  tab.click("Cancel")
  settle()
  expect text_of(tab, "#usable") == "0.40 m²" and tab.is_disabled("Undo")
  expect not tab.is_visible("Use that chair")

  open_file(tab, file_of(Plan(20, 20), gardener: Chair { width: 60 }))
  tab.click("Replace")
  settle()
  expect text_of(tab, "#usable") == "0.00 m²" and tab.is_visible("Use that chair")
}

type Work = nothing | painted | moved_door | rehung_door | resized

fn Work.done_to(self, take plan: Plan) -> Plan {
  match self {
    :nothing => {}
    :painted => plan.paint([cell(1, 1)], :steps)
    :moved_door => plan.place_door(0, plan.door.cells)
    :rehung_door => plan.door.opening = :pair
    :resized => plan = plan.resized(plan.columns, plan.rows + 1)
  }

  plan
}

test "she's asked before a patio is replaced, just when she has done any work on it" {
  set_time_limit(120s)
  (work, start, is_from_file) = (each(Work.all), each(Example.all), each(false, true))
  hers = work.done_to(start.plan())
  other: Example = if start == :empty { :side_yard } else { :empty }
  tab = open_with(hers)
  if is_from_file {
    open_file(tab, file_of(other.plan()))
  } else {
    tab.click("Start from…")
    tab.click(other.title)
  }

  expect tab.is_visible("Replace your patio?") == (work != :nothing)
  kept = if work == :nothing { other.plan() } else { hers }
  expect json.try_decode<Plan>(tab.stored(:local, "plan") else "") == kept
}

test "she can have her own measurements back after trying a file's chair" {
  tab = open_with(alley_garden(), gardener: Chair { width: 70, side_reach: 40 })
  open_file(tab, file_of(alley_garden(), gardener: Chair { width: 60 }))
  tab.click("Use that chair")
  wait(10m)
  expect tab.value("Chair width") == "60"

  tab.click("Bring mine back")
  expect tab.value("Chair width") == "70" and tab.value("Side reach") == "40"
}

test "a new size is used only once it's applied" {
  tab = open_with(alley_garden())
  tab.click("Size and door")
  tab.type("Out from the house", "30")
  tab.press("escape")
  tab.click("Size and door")
  expect tab.value("Out from the house") == "50" and tab.is_disabled("Undo")

  tab.type("Along the house", "20")
  tab.type("Out from the house", "30")
  tab.type("Door's clear width", "12")
  tab.type("Door from the left", "8")
  expect tab.texts(css(".setting span:last-child")) == ["2.0 m", "3.0 m", "120 cm", "0.8 m"]
  tab.click("Apply")
  settle()

  // What's left is 7 by 3 cells of one bed, and 3 by 2 of another.
  expect text_of(tab, "#share").ends_with("of 0.27 m² of soil")
  expect door_in(tab) == "translate(80 0)"
  expect tab.attribute(css(".door rect"), "width") == "120"
}

test "a saved file opens in another browser, and offers its chair" {
  home = open_with(alley_garden(), gardener: Chair { width: 70 })
  away = open_elsewhere(home)
  expect text_of(away, "#usable") == "0.40 m²" and away.value("Chair width") == "65"

  away.click("Use that chair")
  settle()
  expect text_of(away, "#usable") == "0.48 m²"
}

test "a file that isn't a patio changes nothing" {
  tab = open_with(alley_garden())
  damaged =
    `{"chair":{},"plan":` + json.encode(Plan(20, 20)).replace(`"rows":20`, `"rows":25`) + `}`
  open_file(tab, damaged)
  expect tab.is_visible("That isn't a patio that was saved from this page.")
  expect text_of(tab, "#usable") == "0.40 m²" and tab.is_disabled("Undo")
}

test "the page opens on the courtyard if what's stored can't be read" {
  tab = open_stored("\{", `{"width":5}`)
  expect drawn(tab, "gravel").starts_with("M480 220") and tab.value("Chair width") == "65"
}
