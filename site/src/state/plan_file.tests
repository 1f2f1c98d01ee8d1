import random
import test_tabs { BrowserTab, css, wait }
import ../rules/chair { Width }
import ../rules/examples { Example, fill }
import ../rules/measures { Measure }
import ../rules/sketches { paved_patio }
import ../visitor {
  alley_garden, areas_in, choose_opening, drawn, fields_in, file_of, heights_in, listed,
  open_elsewhere, open_file, open_stored, open_with, opening_in, settle, text_of, type_in,
}

with test_tabs

test "a saved file opens in another browser, and offers its chair" {
  home = open_with(alley_garden(), gardener: Chair { width: 70 })
  away = open_elsewhere(home)
  expect text_of(away, "#usable") == "0.40 m²" and away.value("Chair width") == "65"

  away.click("Use that chair")
  settle()
  expect text_of(away, "#usable") == "0.48 m²"
}

fn expect_leaflets_chair(tab: BrowserTab) {
  settle()
  expect fields_in(tab) == "66 107 127 30 53 40 100"
  expect text_of(tab, "#usable") == "6.91 m²" and tab.texts(css("#travel dd"))[0] == "17.57 m²"
  expect listed(tab)[0] == "Pinch point, 60 cm"
  expect tab.texts(css(".findings small"))[0] == "6 cm too narrow for your chair."
}

test "the measurements from her leaflet last through a reload, and a file" {
  set_time_limit(120s)
  home = open_with(Example.courtyard.plan())
  for i, typed in ["660 mm", "42 in", "50 in", "12 in", "21 in"] {
    type_in(home, Measure.all[i].label, typed)
  }

  expect_leaflets_chair(home)
  home.reload()
  expect_leaflets_chair(home)
  away = open_elsewhere(home)
  away.click("Use that chair")
  expect_leaflets_chair(away)
}

test "typed heights last through the upper handle's move, a reload and a file" {
  set_time_limit(120s)
  home = open_with(Example.courtyard.plan())
  type_in(home, "Lowest soil", "56")
  home.type("Highest soil slider", "128")
  home.reload()
  expect heights_in(home) == "56 128 56 128"
  away = open_elsewhere(home)
  away.click("Use that chair")
  expect heights_in(away) == "56 128 56 128"
}

test "soil under a leaf or behind it stays in its bed, after a reload and in a file too" {
  var plan = paved_patio()
  fill(edit plan, :bed(70), 0, 0, 20, 6)
  tab = open_with(plan)
  expect text_of(tab, "#usable") == "1.03 m²"
  choose_opening(tab, "Opens out, hinged left")
  tab.click("Undo")
  settle()
  expect text_of(tab, "#usable") == "1.03 m²"

  choose_opening(tab, "Opens out, hinged left")
  tab.reload()
  away = open_elsewhere(tab)
  wait(2s)  // On a first visit, the shading takes a moment to spread.
  for shown in [tab, away] {
    expect text_of(shown, ".beds tbody tr")
      == "A 70 cm 1.20 m² 0.91 m² 0.29 m² 75% Part of it is too far"
    expect text_of(shown, "#unreachable dd") == "0.29 m² | 0.00 m² | 0.00 m²"
    expect drawn(shown, "out-of-reach").contains("M190 30H200v10H190z")
  }
}

test "the courtyard is as it was, also if it was stored or saved before there was a choice" {
  grid = json.encode(Example.courtyard.plan().grid)
  before = `{"columns":72,"rows":52,"door":{"column":12,"cells":9},"grid":` + grid + `}`
  (is_stored, is_from_file) = each((false, false), (true, false), (false, true))
  var stored: Text? = none
  if is_stored { stored = before }
  if is_from_file { stored = json.encode(Example.empty.plan()) }
  tab = open_stored(stored, none)
  if is_from_file { open_file(tab, `{"chair":{},"plan":` + before + `}`) }

  expect opening_in(tab) == "Slides or opens in" and not tab.screen().contains("couldn't be read")
  expect areas_in(tab) == ("17.56 m²", "6.98 m²")
  expect listed(tab)
    == ["Pinch point, 60 cm", "Pinch point, 80 cm", "Dead end", "Dead end", "Cut off"]
}

test "a file that isn't a patio changes nothing" {
  tab = open_with(alley_garden())
  damaged =
    `{"chair":{},"plan":` + json.encode(Plan(20, 20)).replace(`"rows":20`, `"rows":25`) + `}`
  open_file(tab, damaged)
  expect tab.is_visible("That isn't a patio that was saved from this page.")
  expect text_of(tab, "#usable") == "0.40 m²" and tab.is_disabled("Undo")
}

test "a file of 2,000,000 bytes opens, and one that's a byte longer changes nothing" {
  set_time_limit(120s)
  (bytes, opens) = each((2_000_000, true), (2_000_001, false))
  tab = open_with(Example.courtyard.plan())
  open_file(tab, file_of(paved_patio()).pad_end(bytes))
  expect tab.is_visible("That isn't a patio that was saved from this page.") != opens
  expect text_of(tab, "#usable") == if opens { "0.00 m²" } else { "6.98 m²" }
  expect tab.is_enabled("Undo") == opens
}

test "if she keeps her patio, the file changes nothing and its chair isn't offered" {
  tab = open_with(alley_garden())
  open_file(tab, file_of(Plan(20, 20), gardener: Chair { width: 60 }))
  tab.click("Cancel")
  settle()
  expect text_of(tab, "#usable") == "0.40 m²" and tab.is_disabled("Undo")
  expect not tab.is_visible("Use that chair")

  open_file(tab, file_of(Plan(20, 20), gardener: Chair { width: 60 }))
  tab.click("Replace")
  settle()
  expect text_of(tab, "#usable") == "0.00 m²" and tab.is_visible("Use that chair")
}

fn open_with_her_chair() -> BrowserTab {
  open_with(Example.courtyard.plan(), gardener: Chair { width: 70, side_reach: 40 })
}

fn try_chair(tab: BrowserTab, theirs: Chair, plan: Plan = Example.courtyard.plan()) {
  open_file(tab, file_of(plan, gardener: theirs))
  press(tab, "Use that chair")
}

// The wait keeps the next press from counting as the second half of a double click.
fn press(tab: BrowserTab, button: Str) {
  tab.click(button)
  wait(1s)
}

fn ways_back(tab: BrowserTab) -> Int { tab.count(css("button", text: "Bring mine back")) }

test "she can have her own measurements back after trying a file's chair" {
  tab = open_with(alley_garden(), gardener: Chair { width: 70, side_reach: 40 })
  open_file(tab, file_of(alley_garden(), gardener: Chair { width: 60 }))
  tab.click("Use that chair")
  wait(10m)
  expect tab.value("Chair width") == "60"

  tab.click("Bring mine back")
  expect tab.value("Chair width") == "70" and tab.value("Side reach") == "40"
}

test "after two files' chairs, one button brings her own back" {
  set_time_limit(120s)
  tab = open_with_her_chair()
  expect text_of(tab, "#usable") == "5.77 m²"
  try_chair(tab, Chair { width: 60 })
  expect text_of(tab, "#usable") == "7.58 m²"
  if each(false, true) { type_in(tab, "Chair width", "62") }

  try_chair(tab, Chair { width: 80 })
  expect text_of(tab, "#usable") == "5.91 m²" and ways_back(tab) == 1

  press(tab, "Bring mine back")
  expect fields_in(tab) == "70 110 150 30 40 40 100" and text_of(tab, "#usable") == "5.77 m²"
  expect ways_back(tab) == 0
}

test "once she has dismissed the notice, the chair that's kept counts as hers" {
  tab = open_with_her_chair()
  try_chair(tab, Chair { width: 60 })
  press(tab, "Dismiss")
  try_chair(tab, Chair { width: 80 })
  press(tab, "Bring mine back")
  expect fields_in(tab) == "60 110 150 30 55 40 100"
}

type Step = try_file | type_width | switch_lawn | bring_back | dismiss | reload

test "whatever she does, there's at most one way back, and it gives her own chair" {
  set_time_limit(120s)
  var dice = random.new(each(0..8))

  // Hers is the chair on the screen, except that it's set aside while she's trying other people's.
  var shown = Chair { width: 70, side_reach: 40 }
  var set_aside: Chair? = none
  tab = open_with(Plan(20, 20), gardener: shown)
  for _ in 0..30 {
    step: Step = if dice.below(3) == 0 { :try_file } else { Step.all[dice.below(Step.all.size)] }
    width = Width(50 + dice.below(51))
    match step {
      :try_file => if shown != (Chair { width }) {
        try_chair(tab, Chair { width }, plan: Plan(20, 20))
        if set_aside is none { set_aside = shown }
        shown = Chair { width }
      }
      :type_width => {
        type_in(tab, "Chair width", "{width}")
        shown.width = width
      }
      :switch_lawn => {
        press(tab, "I can cross lawn")
        shown.crosses_lawn = not shown.crosses_lawn
      }
      :bring_back => if set_aside.take() is some(hers) {
        press(tab, "Bring mine back")
        shown = hers
      }
      :dismiss => if set_aside.take() is not none { press(tab, "Dismiss") }
      :reload => {
        tab.reload()
        set_aside = none
      }
    }

    expect ways_back(tab) == if set_aside is none { 0 } else { 1 }
    expect json.try_decode<Chair>(tab.stored(:local, "chair") else "") == shown
  }
}

test "the offer of a file's chair goes after 10 seconds, and leaves her own" {
  tab = open_with(Example.courtyard.plan())
  open_file(tab, file_of(Example.courtyard.plan(), gardener: Chair { width: 80 }))
  wait(8s)
  expect tab.is_visible("Use that chair")
  wait(4s)
  expect not tab.is_visible("Use that chair") and tab.value("Chair width") == "65"
}
