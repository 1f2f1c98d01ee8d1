import json
import test_tabs { BrowserTab, wait }
import ../rules/examples { fill }
import ../rules/sketches { cell, paved_patio }
import ../visitor {
  alley_garden, door_in, drag, drawn, file_of, open_file, open_stored, open_with, settle, text_of,
  type_in,
}

with test_tabs

// Another tab adds a meter with a lawn on it, and widens the chair. This one is frozen, and doesn't
// hear of it.
fn miss_another_tabs_work(tab: BrowserTab) {
  var theirs = Plan(30, 40)
  fill(edit theirs, :lawn, 0, 35, 5, 1)
  tab.store(:local, "plan", json.encode(theirs), is_heard: false)
  tab.store(:local, "chair", json.encode(Chair { width: 80 }), is_heard: false)
}

test "a stroke in a tab that was frozen doesn't erase what another tab has painted" {
  tab = open_with(Plan(30, 30))
  tab.click("Wall")
  miss_another_tabs_work(tab)
  drag(tab, (2, 20), (4, 20))
  tab.reload()
  expect drawn(tab, "wall") == "M20 200H50v10H20z" and drawn(tab, "lawn") == "M0 350H50v10H0z"
}

type Control = stroke | door | size | undo | redo | measure | heights | typed | gravel | lawn

fn Control.use_in(self, tab: BrowserTab) {
  match self {
    :stroke => drag(tab, (2, 10), (4, 10))
    :door => drag(tab, (12, -1), (5, -1))
    :size => {
      tab.click("Size and door")
      tab.type("Along the house", "40")
      tab.click("Apply")
    }
    :undo => tab.click("Undo")
    :redo => tab.click("Redo")
    :measure => tab.type("Side reach slider", "25")
    :heights => tab.type("Lowest soil slider", "10")
    :typed => type_in(tab, "Highest soil", "50 in")
    :gravel => tab.click("I can cross gravel")
    :lawn => tab.click("I can cross lawn")
  }
}

test "no control there erases the other tab's plan or chair" {
  set_time_limit(120s)
  control = each(Control.all)
  tab = open_with(Plan(30, 30))

  // This leaves a step to undo, and one to redo.
  tab.click("Wall")
  drag(tab, (2, 20), (4, 20))
  drag(tab, (2, 22), (4, 22))
  tab.click("Undo")

  miss_another_tabs_work(tab)
  control.use_in(tab)
  tab.reload()
  expect drawn(tab, "lawn") == "M0 350H50v10H0z" and tab.value("Chair width") == "80"
}

test "Undo there takes back her own stroke, and goes no further" {
  tab = open_with(Plan(30, 30))
  tab.click("Wall")
  drag(tab, (2, 20), (4, 20))
  miss_another_tabs_work(tab)
  drag(tab, (2, 10), (4, 10))
  tab.click("Undo")
  expect drawn(tab, "wall") == "" and drawn(tab, "lawn") == "M0 350H50v10H0z"
  expect tab.is_disabled("Undo")
}

test "changes that couldn't be saved aren't dropped for what was saved before them" {
  tab = open_with(Plan(30, 30))
  tab.set_storage_full(true)
  tab.click("Wall")
  for control in [Control.stroke, :measure, :gravel, :door, :undo, :redo, :size] {
    control.use_in(tab)
  }

  expect drawn(tab, "wall") == "M20 100H50v10H20z"
  expect door_in(tab) == "translate(30 0)"
  expect tab.value("Side reach") == "25" and tab.is_checked("I can cross gravel")
}

test "Undo goes back 100 steps, and a new stroke ends Redo" {
  set_time_limit(240s)
  tab = open_with(paved_patio())
  tab.click("Wall")
  for i in 0..101 { drag(tab, (i % 50, 30 + i / 50), (i % 50, 30 + i / 50)) }
  for _ in 0..100 { tab.click("Undo") }
  expect tab.is_disabled("Undo") and drawn(tab, "wall") == "M0 300H10v10H0z"

  tab.click("Redo")
  drag(tab, (5, 5), (5, 5))
  expect drawn(tab, "wall") == "M50 50H60v10H50zM0 300H20v10H0z" and tab.is_disabled("Redo")
}

test "picking an example or opening a file doesn't by itself lose her patio" {
  tab = open_with(alley_garden())
  if each(true, false) {
    tab.click("Start from…")
    tab.click("Empty patio")
  } else {
    open_file(tab, file_of(Plan(20, 20)))
  }

  tab.reload()
  settle()
  expect text_of(tab, "#usable") == "0.40 m²"
}

type Work = nothing | painted | moved_door | rehung_door | resized

fn Work.done_to(self, take plan: Plan) -> Plan {
  match self {
    :nothing => {}
    :painted => plan.paint([cell(1, 1)], :steps)
    :moved_door => plan.place_door(0, plan.door.cells)
    :rehung_door => plan.door.opening = :pair
    :resized => plan = plan.resized(plan.columns, plan.rows + 1, plan.door)
  }

  plan
}

test "she's asked before a patio is replaced, just when she has done any work on it" {
  set_time_limit(120s)
  (work, start, is_from_file) = (each(Work.all), each(Example.all), each(false, true))
  hers = work.done_to(start.plan())
  other: Example = if start == :empty { :side_yard } else { :empty }
  tab = open_with(hers)
  if is_from_file {
    open_file(tab, file_of(other.plan()))
  } else {
    tab.click("Start from…")
    tab.click(other.title)
  }

  expect tab.is_visible("Replace your patio?") == (work != :nothing)
  kept = if work == :nothing { other.plan() } else { hers }
  expect json.try_decode<Plan>(tab.stored(:local, "plan") else "") == kept
}

const about_chair =
  "Your saved measurements couldn't be read, so these are the usual ones. Please check them."

const about_patio = "Your saved patio couldn't be read, so this is the example courtyard."

// Whether the notice about her patio shows, and whether the one about her chair does.
fn notices_in(tab: BrowserTab) -> (Bool, Bool) {
  (tab.is_visible(about_patio), tab.is_visible(about_chair))
}

fn shows_courtyard(tab: BrowserTab) -> Bool { drawn(tab, "gravel").starts_with("M480 220") }

test "she's told that her chair couldn't be read, until she enters a width" {
  tab = open_stored(json.encode(alley_garden()), `{"width":5}`)
  expect text_of(tab, "#usable") == "0.40 m²" and tab.value("Chair width") == "65"
  expect notices_in(tab) == (false, true)
  wait(1m)
  expect notices_in(tab) == (false, true)

  type_in(tab, "Chair width", "70")
  expect notices_in(tab) == (false, false)
}

test "she's told that her patio couldn't be read, and her chair is still used" {
  tab = open_stored(json.encode(alley_garden())[..500], json.encode(Chair { width: 70 }))
  expect shows_courtyard(tab) and tab.value("Chair width") == "70"
  expect notices_in(tab) == (true, false)
}

test "the page opens on the courtyard if what's stored can't be read" {
  tab = open_stored("\{", `{"width":5}`)
  expect drawn(tab, "gravel").starts_with("M480 220") and tab.value("Chair width") == "65"
}

test "a first visit has no notice" { expect notices_in(open_stored(none, none)) == (false, false) }

type Stored = nothing | good | empty | cut_short | out_of_range | other_type

fn Stored.text(self, good: Str) -> Text? {
  match self {
    :nothing => none
    :good => good
    :empty => ""
    :cut_short => good[..good.size - 1]
    :out_of_range => good.replace(`"width":70`, `"width":5`).replace(`"rows":50`, `"rows":5`)
    :other_type => "[]"
  }
}

fn Stored.is_damaged(self) -> Bool { self is not :nothing | :good }

test "whatever is stored, she gets her own patio and chair, or is told which she hasn't got" {
  set_time_limit(120s)
  (plan, chair) = (each(Stored.all), each(Stored.all))
  tab = open_stored(
    plan.text(json.encode(alley_garden())),
    chair.text(json.encode(Chair { width: 70 })),
  )
  expect shows_courtyard(tab) == (plan != :good)
  expect tab.value("Chair width") == if chair == :good { "70" } else { "65" }
  expect notices_in(tab) == (plan.is_damaged(), chair.is_damaged())
}

test "a change takes away just its own notice, even if it can't be saved" {
  set_time_limit(120s)
  tab = open_stored("\{", "\{")
  tab.set_storage_full(each(false, true))
  if each(false, true) {
    tab.click("I can cross lawn")
    settle()
    expect notices_in(tab) == (true, false)
  } else {
    tab.click("Wall")
    drag(tab, (10, 20), (12, 20))
    expect notices_in(tab) == (false, true)
  }
}

test "a notice that she dismisses stays away until a reload, and what's stored is left alone" {
  tab = open_stored("\{", none)
  tab.click(each("OK", "Dismiss"))

  // Each of these reads what's stored again.
  tab.click("Size and door")
  tab.press("escape")
  tab.click("I can cross lawn")
  wait(1m)
  expect notices_in(tab) == (false, false) and tab.stored(:local, "plan") == "\{"

  tab.reload()
  settle()
  expect notices_in(tab) == (true, false)
}

test "a width that's turned down leaves the notice, and another tab's change takes it away" {
  tab = open_stored(none, "\{")
  type_in(tab, "Chair width", "5")
  wait(1m)
  expect notices_in(tab) == (false, true)

  tab.store(:local, "chair", json.encode(Chair { width: 70 }))
  settle()
  expect notices_in(tab) == (false, false) and tab.value("Chair width") == "70"
}
