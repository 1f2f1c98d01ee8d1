import json
import test_tabs { BrowserTab, css }
import ../rules/examples { fill }
import ../rules/sketches { paved_patio }
import ../visitor { door_in, drag, drawn, open_with, type_in }

with test_tabs

// Another tab adds a meter with a lawn on it, and widens the chair. This one is frozen, and doesn't
// hear of it.
fn miss_another_tabs_work(tab: BrowserTab) {
  var theirs = Plan(30, 40)
  fill(edit theirs, :lawn, 0, 35, 5, 1)
  tab.store(:local, "plan", json.encode(theirs), is_heard: false)
  tab.store(:local, "chair", json.encode(Chair { width: 80 }), is_heard: false)
}

test "a stroke in a tab that was frozen doesn't erase what another tab has painted" {
  tab = open_with(Plan(30, 30))
  tab.click("Wall")
  miss_another_tabs_work(tab)
  drag(tab, (2, 20), (4, 20))
  tab.reload()
  expect drawn(tab, "wall") == "M20 200H50v10H20z" and drawn(tab, "lawn") == "M0 350H50v10H0z"
}

type Control = stroke | door | size | undo | redo | measure | heights | typed | gravel | lawn

fn Control.use_in(self, tab: BrowserTab) {
  match self {
    :stroke => drag(tab, (2, 10), (4, 10))
    :door => drag(tab, (12, -1), (5, -1))
    :size => {
      tab.click("Size and door")
      tab.type("Along the house", "40")
      tab.click("Apply")
    }
    :undo => tab.click("Undo")
    :redo => tab.click("Redo")
    :measure => tab.type("Side reach slider", "25")
    :heights => tab.type("Lowest soil slider", "10")
    :typed => type_in(tab, "Highest soil", "50 in")
    :gravel => tab.click("I can cross gravel")
    :lawn => tab.click("I can cross lawn")
  }
}

test "no control there erases the other tab's plan or chair" {
  set_time_limit(120s)
  control = each(Control.all)
  tab = open_with(Plan(30, 30))

  // This leaves a step to undo, and one to redo.
  tab.click("Wall")
  drag(tab, (2, 20), (4, 20))
  drag(tab, (2, 22), (4, 22))
  tab.click("Undo")

  miss_another_tabs_work(tab)
  control.use_in(tab)
  tab.reload()
  expect drawn(tab, "lawn") == "M0 350H50v10H0z" and tab.value("Chair width") == "80"
}

test "Undo there takes back her own stroke, and goes no further" {
  tab = open_with(Plan(30, 30))
  tab.click("Wall")
  drag(tab, (2, 20), (4, 20))
  miss_another_tabs_work(tab)
  drag(tab, (2, 10), (4, 10))
  tab.click("Undo")
  expect drawn(tab, "wall") == "" and drawn(tab, "lawn") == "M0 350H50v10H0z"
  expect tab.is_disabled("Undo")
}

test "changes that couldn't be saved aren't dropped for what was saved before them" {
  tab = open_with(Plan(30, 30))
  tab.set_storage_full(true)
  tab.click("Wall")
  for control in [Control.stroke, :measure, :gravel, :door, :undo, :redo, :size] {
    control.use_in(tab)
  }

  expect drawn(tab, "wall") == "M20 100H50v10H20z"
  expect door_in(tab) == "translate(30 0)"
  expect tab.value("Side reach") == "25" and tab.is_checked("I can cross gravel")
}

test "Undo goes back 100 steps, and a new stroke ends Redo" {
  set_time_limit(240s)
  tab = open_with(paved_patio())
  tab.click("Wall")
  for i in 0..101 { drag(tab, (i % 50, 30 + i / 50), (i % 50, 30 + i / 50)) }
  for _ in 0..100 { tab.click("Undo") }
  expect tab.is_disabled("Undo") and drawn(tab, "wall") == "M0 300H10v10H0z"

  tab.click("Redo")
  drag(tab, (5, 5), (5, 5))
  expect drawn(tab, "wall") == "M50 50H60v10H50zM0 300H20v10H0z" and tab.is_disabled("Redo")
}
