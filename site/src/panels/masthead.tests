import test_tabs
import ../rules/chair { Chair }
import ../visitor { alley_garden, open_with, settle, text_of }

with test_tabs

test "an example replaces the plan but not her chair, and Undo brings her own plan back" {
  tab = open_with(alley_garden(), gardener: Chair { width: 70 })
  tab.click("Start from…")
  tab.click("Empty patio")
  tab.click("Replace")
  settle()
  expect tab.is_visible("Paint a bed to start growing.") and tab.value("Chair width") == "70"

  tab.click("Undo")
  settle()
  expect text_of(tab, "#usable") == "0.48 m²"
}
