import json
import test_tabs { BrowserTab, css, wait }
import ../rules/chair { Chair }
import ../rules/examples { Example, fill }
import ../rules/plan { Opening, Plan }
import ../rules/shapes
import ../rules/sketches {
  bent_path, cell, covered_in, hung, island_bed, lawn_with_path, paved_patio, side_gate, terrace,
}
import ../visitor {
  alley_garden, areas_in, choose_opening, drag, drawn, listed, open_with, send_to, settle, text_of,
}

with test_tabs

const no_room = "Your chair can't get all the way out. It needs more clear ground outside the door."
const cant_open = "The door can't open. Keep its swing clear of beds, furniture and walls."

test "the totals split the soil by why it can't be reached" {
  // Her chair fills the alley, and she reaches 6 of the bed's 10 columns.
  tab = open_with(alley_garden(), gardener: Chair { width: 70 })
  expect text_of(tab, "#usable") == "0.48 m²"
  expect text_of(tab, "#share") == "48% of 0.98 m² of soil"
  expect text_of(tab, "#unreachable div")
    == "Too far to reach 0.32 m² | Too low 0.12 m² | Too high 0.06 m²"
  expect drawn(tab, "out-of-reach").starts_with("M190 270H230v10H190zM30 280H60v10H30zM190 280H230")
}

test "each finding is listed, and has a marker where it is" {
  tab = open_with(alley_garden())
  expect listed(tab) == ["Pinch point, 70 cm", "Dead end", "Cut off"]
  expect tab.texts(css(".findings small")) == [
    "Tight, with 5 cm to spare.",
    "You'd have to reverse, in or out.",
    "0.64 m² that you can't get to.",
  ]
  expect drawn(tab, "gap") == "M60 300L130 300"
  expect text_of(tab, ".marker") == "1 | 2 | 3"
  expect drawn(tab, "dead-end").ends_with("M60 390H130v10H60z")
  expect drawn(tab, "cut-off").ends_with("M220 490H300v10H220z")

  tab.hover(css(".findings li", showing: "Cut off"))
  expect text_of(tab, ".marker.pointed-out") == "3"
}

test "a gap that's too narrow says by how much, and the soil beyond it is out of reach" {
  tab = open_with(alley_garden(), gardener: Chair { width: 74, front_reach: 0 })
  expect listed(tab)[..2] == ["Door, 90 cm", "Pinch point, 70 cm"]
  expect tab.texts(css(".findings small"))[..2]
    == ["Tight, with 16 cm to spare.", "4 cm too narrow for your chair."]
  expect text_of(tab, "#usable") == "0.00 m²"
}

test "an empty patio has nothing to mend" {
  tab = open_with(Plan(30, 30), gardener: Chair { width: 60, length: 100 })
  expect tab.is_visible("Paint a bed to start growing.")
  expect tab.is_visible("No pinch points or dead ends.")

  // The turning circle misses 12 cells in each corner.
  expect text_of(tab, "#travel div") == "Ground you can get to 9.00 m² | With room to turn 8.52 m²"
  expect tab.count(css(".turning-circle")) == 1
}

test "the page says when the chair can't get out, or can't turn" {
  var blocked = Plan(30, 30)
  fill(edit blocked, :steps, 0, 3, 30, 2)
  stuck = open_with(blocked)
  expect text_of(stuck, ".alert") == no_room

  // Her toes get onto the 3 rows before the steps, for the width of the door.
  expect text_of(stuck, "#travel div")
    == "Ground you can get to 0.27 m² | With room to turn 0.00 m²"
  stuck.close()

  too_wide = open_with(blocked, gardener: Chair { width: 91 })
  expect text_of(too_wide, ".alert")
    == "Your chair can't get out. It needs a door at least 91 cm wide."
  too_wide.close()

  cramped = open_with(alley_garden(), gardener: Chair { turning_space: 210 })
  expect text_of(cramped, ".alert")
    == "There's nowhere to turn on the spot. Clear a circle 210 cm across. "
      + "On this grid, that takes an oval of 230 cm."
}

test "a path between two turning places is shaded to roll through, and each place has its circle" {
  var yards = covered_in(:wall, 20, 50)
  fill(edit yards, :paving, 2, 0, 15, 15)
  fill(edit yards, :paving, 6, 15, 7, 15)
  fill(edit yards, :paving, 2, 30, 15, 15)
  tab = open_with(yards)
  expect drawn(tab, "accessible").contains("M60 220H130v10H60z")
  expect drawn(tab, "turning").contains("M20 70H170v10H20z")
    and not drawn(tab, "turning").contains(" 220H")
  expect tab.count(css(".turning-circle circle[r='75']")) == 2
  expect tab.count(css(".turning-circle[transform='translate(95 75)']")) == 1
  expect tab.count(css("g[transform^='translate(95 225)'] > .marker.pin-tight")) == 1
}

test "plants grow in just the soil that she reaches, and all the rest is marked" {
  // She reaches 5 columns of the bed's 8 rows, from 130 cm across. A flower takes 2 by 2 cells.
  tab = open_with(alley_garden())
  flowers = [0, 1, 2, 3].map(kind => drawn(tab, "bloom-{kind}")).join("")
  expect flowers.split('M').list()[1..].sorted() == [
    "140 280h0", "140 300h0", "140 320h0", "140 340h0", "160 280h0", "160 300h0", "160 320h0",
    "160 340h0",
  ]
  expect drawn(tab, "seedlings")
    == List.filled_by(8, row => "M173 {274 + 10 * row}l2 2l2-2").join("")

  // These are a row each of the soil that's too far, too low and too high.
  for row in ["M180 270H230v10H180z", "M30 280H60v10H30z", "M30 330H60v10H30z"] {
    expect drawn(tab, "out-of-reach").contains(row)
  }
}

test "a gap that she can't line up with is marked as one that stops her" {
  var side_path = covered_in(:wall, 30, 40)
  fill(edit side_path, :paving, 10, 0, 9, 40)
  fill(edit side_path, :paving, 19, 20, 11, 7)
  tab = open_with(side_path)
  expect tab.texts(css(".findings small"))[0] == "Wide enough, but you can't line up with it."
  expect text_of(tab, ".marker.pin-blocked") == "1" and tab.count(css(".pin-tight")) == 0
}

test "the circle that's drawn or asked for has room for the chair's corners" {
  // Its diagonal is 150 cm.
  boxy = Chair { width: 90, length: 120, turning_space: 100 }
  roomy = open_with(Plan(30, 30), gardener: boxy)
  expect roomy.attribute(css(".turning-circle circle"), "r") == "75"
  roomy.close()

  var narrow = covered_in(:wall, 30, 30)
  fill(edit narrow, :paving, 8, 0, 14, 30)
  expect text_of(open_with(narrow, gardener: boxy), ".alert")
    == "There's nowhere to turn on the spot. Clear a circle 150 cm across. "
      + "On this grid, that takes an oval of 160 cm."
}

test "a corner that stops her has a red marker, where the far path begins" {
  tab = open_with(bent_path(9))
  expect listed(tab) == ["Corner too tight", "Dead end", "Cut off"]
  expect tab.texts(css(".findings small")) == [
    "Wide enough, but you can't turn into it.",
    "You'd have to reverse, in or out.",
    "3.49 m² that you can't get to.",
  ]
  expect text_of(tab, ".marker.pin-blocked") == "1"

  moved = tab.attribute(css("g:has(> .marker.pin-blocked)"), "transform") else panic("no marker")
  [x, y] = moved
      .replace("translate(", "")
      .replace(")", "")
      .words()
      .list()
      .filter_map(it => it.to_int())
    else panic("no place")
  expect (x - 100).pow(2) + (y - 245).pow(2) <= 50 * 50
}

test "a corner that she gets round has no marker" {
  expect listed(open_with(bent_path(10))) == ["Dead end"]
}

fn junction() -> Plan {
  var plan = covered_in(:wall, 40, 50)
  fill(edit plan, :paving, 15, 0, 9, 30)
  fill(edit plan, :paving, 5, 30, 30, 9)
  plan
}

test "each arm of a junction has its own corner" {
  tab = open_with(junction())
  expect listed(tab) == ["Corner too tight", "Corner too tight", "Dead end", "Cut off", "Cut off"]
  expect tab.texts(css(".findings small"))[3..]
    == ["0.79 m² that you can't get to.", "0.88 m² that you can't get to."]
}

test "corners are listed after the pinch points" {
  var plan = bent_path(9)
  plan.place_door(1, 8)
  expect listed(open_with(plan)) == ["Door, 80 cm", "Corner too tight", "Dead end", "Cut off"]
}

test "ground behind steps, or behind a gate that's marked already, gets no corner" {
  courtyard = open_with(Example.courtyard.plan())
  expect listed(courtyard)
    == ["Pinch point, 60 cm", "Pinch point, 80 cm", "Dead end", "Dead end", "Cut off"]
  expect text_of(courtyard, "#usable") == "6.98 m²"
  courtyard.close()

  gated = open_with(side_gate(9, 8))
  expect listed(gated) == ["Pinch point, 80 cm", "Dead end", "Cut off"]
  expect gated.texts(css(".findings small"))[0] == "Wide enough, but you can't line up with it."
}

test "the oval that the page asks for gives her somewhere to turn, and a smaller one doesn't" {
  set_time_limit(120s)
  (circle, oval) = each((140, 160), (150, 160), (180, 190), (200, 220))
  tab = open_with(lawn_with_path(), gardener: Chair { turning_space: circle })
  expect text_of(tab, ".alert")
    == "There's nowhere to turn on the spot. Clear a circle {circle} cm across. "
      + "On this grid, that takes an oval of {oval} cm."

  tab.click("Paving")
  tab.click("Oval")
  for cells in [oval / 10 - 1, oval / 10] {
    left = 14 - cells / 2
    drag(tab, (left, 15), (left + cells - 1, 15 + cells - 1))
    expect tab.count(css(".alert")) == if 10 * cells == oval { 0 } else { 1 }
    tab.click("Undo")
  }
}

// Each size that the page's advice gives, in the cells that it takes.
fn advised_cells(tab: BrowserTab) -> List<Int> {
  text_of(tab, ".alert").words().list().filter_map(word => word.to_int()).map(it => it.ceil_div(10))
}

fn show(tab: BrowserTab, plan: Plan) {
  tab.store(:local, "plan", json.encode(plan))
  settle()
}

test "doing just what the page advises gets any chair out, and lets it turn" (gardener: Chair) {
  set_time_limit(120s)
  var plan = covered_in(:wall, 30, 45)
  plan.place_door(10, 6)
  tab = open_with(plan, gardener: gardener)

  // No door is narrower than 60 cm, so only a wider chair is told what it needs.
  door = if gardener.width <= 60 {
    gardener.width.ceil_div(10)
  } else {
    advised_cells(tab).first() else panic("she isn't told how wide a door she needs")
  }

  plan.place_door(10, door.clamp(6, 20))
  show(tab, plan)
  expect text_of(tab, ".alert").ends_with("It needs more clear ground outside the door.")

  fill(edit plan, :paving, 10, 0, door, gardener.length.ceil_div(10))
  show(tab, plan)
  expect text_of(tab, ".alert").starts_with("There's nowhere to turn")

  // The oval goes at the end of that path, which is widened if it would be off center.
  oval = advised_cells(tab).last() else panic("she isn't told how to make room")
  width = door + (oval - door) % 2
  left = 10 - (oval - width) / 2
  plan.place_door(10, width.clamp(6, 20))
  fill(edit plan, :paving, 10, 0, width, 20)
  plan.paint(shapes.oval(cell(left, 15), cell(left + oval - 1, 15 + oval - 1)), :paving)
  show(tab, plan)
  expect text_of(tab, ".alert") == ""
}

test "the side yard and the reworked courtyard have their own figures" {
  set_time_limit(120s)
  (example, soil, travel, titles) = each(
    (
      "Narrow side yard",
      "5.60 m² | 61% of 9.16 m² of soil",
      "11.09 m² | 4.30 m²",
      "Pinch point, 80 cm | Dead end",
    ),
    (
      "The same courtyard, reworked",
      "10.75 m² | 100% of 10.75 m² of soil",
      "23.96 m² | 19.59 m²",
      "",
    ),
  )

  tab = open_with(Example.courtyard.plan())
  tab.click("Start from…")
  tab.click(example)
  wait(2s)
  expect text_of(tab, "#usable, #share") == soil and text_of(tab, "#travel dd") == travel
  expect listed(tab).join(" | ") == titles
}

test "she reaches soil across steps, and the ground behind it is cut off" {
  var plan = paved_patio()
  fill(edit plan, :steps, 0, 20, 50, 2)
  fill(edit plan, :bed(70), 0, 22, 50, 4)
  tab = open_with(plan)
  expect text_of(tab, "#usable, #share") == "1.46 m² | 73% of 2.00 m² of soil"
  expect text_of(tab, ".findings li div") == "Cut off 7.00 m² that you can't get to."
}

test "she starts turning in the doorway, so she gets all along a terrace 120 cm deep" {
  tab = open_with(terrace(12))
  expect areas_in(tab) == ("6.00 m²", "2.46 m²")
    and text_of(tab, "#share").ends_with("4.00 m² of soil")
  expect listed(tab) == ["Dead end"]
  expect text_of(tab, ".alert").starts_with("There's nowhere to turn")
}

test "an 80 cm door is too narrow for that turn, and is marked once" {
  tab = open_with(terrace(12, door_cells: 8))
  expect areas_in(tab) == ("0.96 m²", "0.30 m²")
  expect listed(tab).filter(title => title.ends_with(" cm")) == ["Door, 80 cm"]
}

test "she goes round an island bed, and back into the doorway" {
  tab = open_with(island_bed())
  expect areas_in(tab) == ("20.64 m²", "5.20 m²")
  expect text_of(tab, "#share").ends_with("9.36 m² of soil") and listed(tab) == []

  send_to(tab, 30, 44)
  expect text_of(tab, "#outcome").ends_with("and back, with no reversing.")
}

test "what she gets to part way out counts" {
  tab = open_with(terrace(8))
  expect text_of(tab, ".alert") == no_room
  expect areas_in(tab) == ("0.80 m²", "0.33 m²")
    and text_of(tab, "#share").ends_with("6.00 m² of soil")
}

test "a turning circle may take in part of a wide doorway" {
  tab = open_with(terrace(8, door_cells: 18))
  expect text_of(tab, ".alert") == "" and text_of(tab, "#travel dd") == "4.00 m² | 1.20 m²"
  expect text_of(tab, "#usable") == "2.46 m²"
}

test "steps right across the door keep her in the doorway, which isn't a dead end" {
  var plan = Plan(40, 40)
  plan.place_door(15, 9)
  fill(edit plan, :steps, 15, 0, 9, 1)
  tab = open_with(plan)
  expect areas_in(tab).0 == "0.00 m²" and text_of(tab, ".alert") == no_room
  expect listed(tab) == ["Cut off"]
}

test "an open leaf can shut her out of one side of a terrace, or of both" {
  (choice, ground, usable) = each(
    ("Slides or opens in", "7.50 m²", "2.46 m²"),
    ("Opens out, hinged left", "4.53 m²", "1.51 m²"),
    ("Opens out, hinged right", "4.38 m²", "1.46 m²"),
    ("A pair that opens out", "1.63 m²", "0.33 m²"),
  )

  tab = open_with(terrace(15))
  choose_opening(tab, choice)
  expect areas_in(tab).0 == ground and areas_in(tab).1 == usable
}

test "a leaf counts as a wall for the trouble spots, and Try a spot says that it stands there" {
  tab = open_with(hung(terrace(15), :hinged_left))
  expect listed(tab) == ["Pinch point, 60 cm", "Cut off"]
  expect tab.texts(css(".findings small"))[1] == "2.88 m² that you can't get to."
  expect tab.attribute(css("#plan .gap"), "d") == "M195 90L195 150"

  send_to(tab, 19, 4)
  expect text_of(tab, "#outcome") == "The open door stands here."
  expect text_of(tab, ".readout").ends_with("Paving, under the open door · in the way")
}

test "furniture in a leaf's swing keeps the door shut, and furniture just beyond it doesn't" {
  (column, opening, ground) = each(
    (26, Opening.slides, "19.99 m²"),
    (26, Opening.hinged_left, "0.00 m²"),
    (27, Opening.hinged_left, "19.90 m²"),
    (27, Opening.hinged_right, "0.00 m²"),
  )

  var plan = hung(paved_patio(), opening)
  fill(edit plan, :furniture, column, 6, 1, 1)
  tab = open_with(plan)
  expect areas_in(tab).0 == ground
  expect text_of(tab, ".alert") == if ground == "0.00 m²" { cant_open } else { "" }
}

test "she reaches nothing through a door that can't open" {
  tab = open_with(hung(terrace(8), :hinged_left))
  expect text_of(tab, ".alert") == cant_open and areas_in(tab) == ("0.00 m²", "0.00 m²")
  expect text_of(tab, ".beds tbody tr").ends_with("Too far, or something is in the way")

  send_to(tab, 24, 8)
  expect text_of(tab, "#outcome").starts_with("This soil is too far")
  expect tab.count(css(".route, #rider")) == 0
}

test "a bed that only touches the swing lets the door open" {
  expect text_of(open_with(hung(terrace(9), :hinged_left)), ".alert") == no_room
}

test "a door that's too narrow gets the alert about its width, even if it can't open" {
  tab = open_with(hung(terrace(each(8, 5), door_cells: 6), :hinged_left))
  expect text_of(tab, ".alert") == "Your chair can't get out. It needs a door at least 65 cm wide."
}
