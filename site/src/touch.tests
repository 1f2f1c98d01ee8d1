import test_tabs { css }
import ./rules/chair { Chair }
import ./rules/examples { Example }
import ./rules/measures { Measure }
import ./visitor { handle_for, open_with, settle, swipe, text_of }

with test_tabs

test "a swipe down from a slider scrolls the page, and leaves her measurements alone" {
  set_time_limit(120s)
  tab = open_with(Example.courtyard.plan(), gardener: Chair { width: 70 }, on_phone: true)
  for (measure, place) in [
    (Measure.width, 54),
    (:width, 71),
    (:side_reach, 92),
    (:highest_soil, 71),
  ] {
    (slider, x) = handle_for(tab, measure, place)
    expect swipe(tab, slider, (x, 12.0), (0.0, 200.0))
    expect Measure.all.map(it => tab.value(it.label)).join(" ") == "70 110 150 30 55 40 100"
  }

  for _ in 0..2 {
    expect tab.value("Chair width") == "70" and text_of(tab, "#usable") == "7.54 m²"
    expect tab.texts(css(".findings small"))[0] == "10 cm too narrow for your chair."
    tab.reload()
    settle()
  }
}
