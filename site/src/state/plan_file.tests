import test_tabs { BrowserTab, css, role, wait }
import ../rules/examples { Example }
import ../visitor { fields_in, open_file, open_with, settle, text_of }

with test_tabs

fn open_with_her_chair() -> BrowserTab {
  open_with(Example.courtyard.plan(), gardener: Chair { width: 70, side_reach: 40 })
}

fn try_chair(tab: BrowserTab, theirs: Chair) {
  open_file(tab, PlanFile { plan: Example.courtyard.plan(), chair: theirs })
  press(tab, "Use that chair")
}

// The wait keeps the next press from counting as the second half of a double click.
fn press(tab: BrowserTab, button: Str) {
  tab.click(button)
  wait(1s)
}

fn ways_back(tab: BrowserTab) -> Int { tab.count(css("button", text: "Bring mine back")) }

test "after two files' chairs, one button brings her own back" {
  set_time_limit(120s)
  tab = open_with_her_chair()
  expect text_of(tab, "#usable") == "5.77 m²"
  try_chair(tab, Chair { width: 60 })
  expect text_of(tab, "#usable") == "7.58 m²"
  if each(false, true) {
    tab.type("Chair width", "62")
    tab.press("enter")
  }

  try_chair(tab, Chair { width: 80 })
  expect text_of(tab, "#usable") == "5.91 m²" and ways_back(tab) == 1

  press(tab, "Bring mine back")
  expect fields_in(tab) == "70 110 150 30 40 40 100" and text_of(tab, "#usable") == "5.77 m²"
  expect ways_back(tab) == 0
}

test "once she has dismissed the notice, the chair that's kept counts as hers" {
  tab = open_with_her_chair()
  try_chair(tab, Chair { width: 60 })
  press(tab, "Dismiss")
  try_chair(tab, Chair { width: 80 })
  press(tab, "Bring mine back")
  expect fields_in(tab) == "60 110 150 30 55 40 100"
}
