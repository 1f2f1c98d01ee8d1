import json
import test_tabs { BrowserTab, css }
import ../rules/examples { fill }
import ../visitor { drag, drawn, open_with, settle }

with test_tabs

// Another tab paints a lawn and widens the chair, while this one is frozen and doesn't hear of it.
fn miss_another_tabs_work(tab: BrowserTab) {
  var theirs = Plan(30, 30)
  fill(edit theirs, :lawn, 0, 25, 5, 1)
  tab.store(:local, "plan", json.encode(theirs), is_heard: false)
  tab.store(:local, "chair", json.encode(Chair { width: 80 }), is_heard: false)
}

test "a stroke in a tab that was frozen doesn't erase what another tab has painted" {
  tab = open_with(Plan(30, 30))
  tab.click("Wall")
  miss_another_tabs_work(tab)
  drag(tab, (2, 20), (4, 20))
  tab.reload()
  expect drawn(tab, "wall") == "M20 200H50v10H20z" and drawn(tab, "lawn") == "M0 250H50v10H0z"
}
