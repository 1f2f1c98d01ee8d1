import test_tabs { css }
import ../rules/chair { Chair }
import ../rules/examples { fill }
import ../rules/plan { Plan }
import ../rules/sketches { covered_in }
import ../visitor { alley_garden, drawn, open_with, text_of }

with test_tabs

test "the totals split the soil by why it can't be reached" {
  // Her chair fills the alley, and she reaches 6 of the bed's 10 columns.
  tab = open_with(alley_garden(), gardener: Chair { width: 70 })
  expect text_of(tab, "#usable") == "0.48 m²"
  expect text_of(tab, "#share") == "48% of 0.98 m² of soil"
  expect text_of(tab, "#unreachable div")
    == "Too far to reach 0.32 m² | Too low 0.12 m² | Too high 0.06 m²"
  expect drawn(tab, "out-of-reach").starts_with("M190 270H230v10H190zM30 280H60v10H30zM190 280H230")
}

test "each finding is listed, and has a marker where it is" {
  tab = open_with(alley_garden())
  expect tab.texts(css(".findings b")) == ["Pinch point, 70 cm", "Dead end", "Cut off"]
  expect tab.texts(css(".findings small")) == [
    "Tight, with 5 cm to spare.",
    "You'd have to reverse, in or out.",
    "0.64 m² that you can't get to.",
  ]
  expect drawn(tab, "gap") == "M60 300L130 300"
  expect text_of(tab, ".marker") == "1 | 2 | 3"
  expect drawn(tab, "dead-end").ends_with("M60 390H130v10H60z")
  expect drawn(tab, "cut-off").ends_with("M220 490H300v10H220z")

  tab.hover(css(".findings li", showing: "Cut off"))
  expect text_of(tab, ".marker.pointed-out") == "3"
}

test "a gap that's too narrow says by how much, and the soil beyond it is out of reach" {
  tab = open_with(alley_garden(), gardener: Chair { width: 74, front_reach: 0 })
  expect tab.texts(css(".findings b"))[..2] == ["Door, 90 cm", "Pinch point, 70 cm"]
  expect tab.texts(css(".findings small"))[..2]
    == ["Tight, with 16 cm to spare.", "4 cm too narrow for your chair."]
  expect text_of(tab, "#usable") == "0.00 m²"
}

test "an empty patio has nothing to mend" {
  tab = open_with(Plan(30, 30), gardener: Chair { width: 60, length: 100 })
  expect tab.is_visible("Paint a bed to start growing.")
  expect tab.is_visible("No pinch points or dead ends.")

  // The turning circle misses 12 cells in each corner.
  expect text_of(tab, "#travel div") == "Ground you can get to 9.00 m² | With room to turn 8.52 m²"
  expect tab.count(css(".turning-circle")) == 1
}

test "the page says when the chair can't get out, or can't turn" {
  var blocked = Plan(30, 30)
  fill(edit blocked, :steps, 0, 3, 30, 2)
  stuck = open_with(blocked)
  expect stuck.has_text(css(".alert"), "Your chair can't get out.")
  expect text_of(stuck, "#travel div")
    == "Ground you can get to 0.00 m² | With room to turn 0.00 m²"
  stuck.close()

  cramped = open_with(alley_garden(), gardener: Chair { turning_space: 210 })
  expect text_of(cramped, ".alert")
    == "There's nowhere to turn on the spot. Clear a circle 210 cm across."
}

test "a path between two turning places is shaded to roll through, and each place has its circle" {
  var yards = covered_in(:wall, 20, 50)
  fill(edit yards, :paving, 2, 0, 15, 15)
  fill(edit yards, :paving, 6, 15, 7, 15)
  fill(edit yards, :paving, 2, 30, 15, 15)
  tab = open_with(yards)
  expect drawn(tab, "accessible").contains("M60 220H130v10H60z")
  expect drawn(tab, "turning").contains("M20 70H170v10H20z")
    and not drawn(tab, "turning").contains(" 220H")
  expect tab.count(css(".turning-circle circle[r='75']")) == 2
  expect tab.count(css(".turning-circle[transform='translate(95 75)']")) == 1
  expect tab.count(css("g[transform^='translate(95 225)'] > .marker.pin-tight")) == 1
}
