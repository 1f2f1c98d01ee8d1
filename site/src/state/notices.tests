import json
import test_tabs { BrowserTab, css, open_blank_tab, wait }
import ../rules/chair { Chair }
import ../visitor { alley_garden, drag, drawn, open_stored, settle, text_of, type_in }

with test_tabs

const about_chair =
  "Your saved measurements couldn't be read, so these are the usual ones. Please check them."

const about_patio = "Your saved patio couldn't be read, so this is the example courtyard."

// Whether the notice about her patio shows, and whether the one about her chair does.
fn notices_in(tab: BrowserTab) -> (Bool, Bool) {
  (tab.is_visible(about_patio), tab.is_visible(about_chair))
}

fn shows_courtyard(tab: BrowserTab) -> Bool { drawn(tab, "gravel").starts_with("M480 220") }

test "she's told that her chair couldn't be read, until she enters a width" {
  tab = open_stored(json.encode(alley_garden()), `{"width":5}`)
  expect text_of(tab, "#usable") == "0.40 m²" and tab.value("Chair width") == "65"
  expect notices_in(tab) == (false, true)
  wait(1m)
  expect notices_in(tab) == (false, true)

  type_in(tab, "Chair width", "70")
  expect notices_in(tab) == (false, false)
}

test "she's told that her patio couldn't be read, and her chair is still used" {
  tab = open_stored(json.encode(alley_garden())[..500], json.encode(Chair { width: 70 }))
  expect shows_courtyard(tab) and tab.value("Chair width") == "70"
  expect notices_in(tab) == (true, false)
}

test "a first visit has no notice" { expect notices_in(open_stored(none, none)) == (false, false) }

type Stored = nothing | good | empty | cut_short | out_of_range | other_type

fn Stored.text(self, good: Str) -> Text? {
  match self {
    :nothing => none
    :good => good
    :empty => ""
    :cut_short => good[..good.size - 1]
    :out_of_range => good.replace(`"width":70`, `"width":5`).replace(`"rows":50`, `"rows":5`)
    :other_type => "[]"
  }
}

fn Stored.is_damaged(self) -> Bool { self is not :nothing | :good }

test "whatever is stored, she gets her own patio and chair, or is told which she hasn't got" {
  set_time_limit(120s)
  (plan, chair) = (each(Stored.all), each(Stored.all))
  tab = open_stored(
    plan.text(json.encode(alley_garden())),
    chair.text(json.encode(Chair { width: 70 })),
  )
  expect shows_courtyard(tab) == (plan != :good)
  expect tab.value("Chair width") == if chair == :good { "70" } else { "65" }
  expect notices_in(tab) == (plan.is_damaged(), chair.is_damaged())
}

test "a change takes away just its own notice, even if it can't be saved" {
  set_time_limit(120s)
  tab = open_stored("\{", "\{")
  tab.set_storage_full(each(false, true))
  if each(false, true) {
    tab.click("I can cross lawn")
    settle()
    expect notices_in(tab) == (true, false)
  } else {
    tab.click("Wall")
    drag(tab, (10, 20), (12, 20))
    expect notices_in(tab) == (false, true)
  }
}

test "a notice that she dismisses stays away until a reload, and what's stored is left alone" {
  tab = open_stored("\{", none)
  tab.click(each("OK", "Dismiss"))

  // Each of these reads what's stored again.
  tab.click("Size and door")
  tab.press("escape")
  tab.click("I can cross lawn")
  wait(1m)
  expect notices_in(tab) == (false, false) and tab.stored(:local, "plan") == "\{"

  tab.reload()
  settle()
  expect notices_in(tab) == (true, false)
}

test "a width that's turned down leaves the notice, and another tab's change takes it away" {
  tab = open_stored(none, "\{")
  type_in(tab, "Chair width", "5")
  wait(1m)
  expect notices_in(tab) == (false, true)

  tab.store(:local, "chair", json.encode(Chair { width: 70 }))
  settle()
  expect notices_in(tab) == (false, false) and tab.value("Chair width") == "70"
}
