import test_tabs { css, open_tab, role, wait }
import ./rules/plan { Plan }
import ./visitor { alley_garden, door_in, drag, listed, open_with, send_to, text_of, type_in }

with test_tabs

test "the page opens on the courtyard" {
  tab = open_tab("/")
  expect tab.is_visible(css("#plan"))
  expect door_in(tab) == "translate(120 0)"
  expect (tab.attribute(css("#plan .gravel"), "d") else "").starts_with("M480 220H720v10H480z")
}

test "the example in README.md runs as it's shown" {
  set_time_limit(120s)
  tab = open_tab("/")
  tab.click("Start from…")
  tab.click("Empty patio")
  type_in(tab, "Chair width", "27.5 in")
  expect tab.value("Chair width") == "70"

  tab.click(css(".tools button", text: "Bed"))
  drag(tab, (0, 33), (59, 44))
  expect text_of(tab, "#usable, #share") == "3.46 m² | 48% of 7.20 m² of soil"

  drag(tab, (0, 15), (19, 24))
  expect text_of(tab, "#usable, #share") == "5.42 m² | 58% of 9.20 m² of soil"
  expect listed(tab) == ["Pinch point, 80 cm", "Dead end"]
  expect tab.texts(css(".findings small"))[0] == "Tight, with 10 cm to spare."

  tab.click("Try a spot")
  send_to(tab, 5, 35)
  expect text_of(tab, ".readout").starts_with("0.5 m across, 3.5 m out")
  expect text_of(tab, "#outcome")
    == "You can reach this soil after a ride of 5.6 m. You'd have to reverse to get back."
}

test "the survey shades the plan" {
  tab = open_tab("/")
  wait(2s)

  // The terrace below the steps is cut off, and its bed is too low.
  expect (tab.attribute(css("#plan .cut-off"), "d") else "").contains("M500 450H720v10H500z")
  expect (tab.attribute(css("#plan .out-of-reach"), "d") else "").contains("M500 460H720v10H500z")
}

test "the help opens and closes" {
  tab = open_tab("/")
  tab.click("How it works")
  expect tab.has_text(css("dialog"), "only if the whole chair gets to it")
  expect tab.has_text(css("dialog"), "any soil that's more than 20 cm lower than it")
  expect tab.has_text(css("dialog"), "as deep as your chair is long, rounded up to 10 cm")
  expect tab.has_text(css("dialog"), "the door can't open, and you get to nothing")
  expect tab.has_text(css("dialog"), `cm, mm, in or ". No unit means cm, and an inch is 2.54 cm.`)
  expect tab.has_text(css("dialog"), "It rounds to the safe side")
  tab.click("Close")
  expect tab.count(css("dialog")) == 0
}

test "the page fits a phone, a tablet and a laptop" {
  tab = open_tab("/")
  wait(2s)
  for width in [360, 800, 1160] {
    tab.resize(width, 800)
    expect not tab.overflows_horizontally(css("html"))
  }
}

test "nothing breaks when it's used at random" {
  set_time_limit(120s)
  open_tab("/").run_random_steps(80)
}

test "the largest patio can be surveyed and painted" {
  set_time_limit(120s)
  tab = open_with(Plan(120, 120))
  expect text_of(tab, "#travel dd").starts_with("144.00 m²")
  tab.click(css(".tools button", text: "Bed"))
  drag(tab, (0, 100), (119, 119))

  // With her seat 35 cm from the bed, she reaches 5 of its 20 rows. In the fifth, her oval goes 34
  // cm ahead of her seat, which stops 55 cm from the fence. So she misses 2 cells at each end.
  expect text_of(tab, "#usable") == "5.96 m²"
}

test "Tab alone brings up every tip that the pointer can" {
  set_time_limit(120s)
  tab = open_with(alley_garden())
  tab.click(css(".tools button", text: each("Try a spot", "Bed")))

  // This goes right round the page. A button that's disabled is left out, since it does nothing.
  var unseen = "[data-tip]:not(:disabled)"
  expect tab.count(css(unseen)) > 5
  for _ in 0..60 {
    tab.press("tab")
    wait(500ms)
    for tip in tab.texts(role(:tooltip)) { unseen.add(":not([data-tip=\"{tip}\"])") }
  }

  expect tab.texts(css(unseen)) == []
}
