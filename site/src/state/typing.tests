import test_tabs { BrowserTab }
import ../rules/examples { Example }
import ../visitor { fields_in, open_with, settle, slide, text_of }

with test_tabs

fn open_phone() -> BrowserTab { open_with(Example.courtyard.plan(), on_phone: true) }

test "a width that's dragged by finger stays, even if she had half typed another" {
  set_time_limit(120s)
  tab = open_phone()
  if each(false, true) { tab.type("Chair width", "60") }
  slide(tab, :width, 80)
  expect tab.value("Chair width") == "80" and text_of(tab, "#usable") == "5.91 m²"

  tab.tap("Chair length")
  settle()
  expect tab.value("Chair width") == "80" and text_of(tab, "#usable") == "5.91 m²"

  tab.reload()
  settle()
  expect tab.value("Chair width") == "80" and text_of(tab, "#usable") == "5.91 m²"
}

test "so does a soil height" {
  tab = open_phone()
  tab.type("Highest soil", "90")
  slide(tab, :highest_soil, 124)
  tab.tap("Lowest soil")
  settle()
  expect fields_in(tab) == "65 110 150 30 55 40 124" and text_of(tab, "#usable") == "7.27 m²"
}
