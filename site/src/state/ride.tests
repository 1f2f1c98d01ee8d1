import test_tabs { BrowserTab, css, wait }
import ../rules/chair { Chair }
import ../rules/examples { Example, fill }
import ../rules/plan { Ground, Plan }
import ../rules/sketches { hung, island_bed, lawn_with_square, terrace, with_two_beds }
import ../visitor { alley_garden, drag, drawn, listed, open_with, point, send_to, text_of }

with test_tabs

fn rider(tab: BrowserTab) -> Text { tab.attribute(css("#rider"), "transform") else "" }

test "the chair waits in the doorway, and rolls to the soil that's picked" {
  tab = open_with(alley_garden(), gardener: Chair { width: 70 })
  expect rider(tab) == "translate(95 -55) rotate(90)"

  send_to(tab, 18, 30)
  expect rider(tab) != "translate(95 305) rotate(90)"
  wait(2s)
  expect rider(tab) == "translate(95 305) rotate(90)"
  expect text_of(tab, "#outcome")
    == "You can reach this soil after a ride of 3.6 m. You'd have to reverse to get back."
  expect drawn(tab, "reversing") == "" and tab.count(css("#plan .arms-length")) == 1
}

test "a ride of 8.3 m is worded to suit its length" {
  set_time_limit(120s)
  tab = open_with(island_bed())
  send_to(tab, 30, 44)
  expect text_of(tab, "#outcome")
    == "You can get here after a ride of 8.3 m, and back, with no reversing."
}

test "a spot that she can't get to says why" {
  tab = open_with(alley_garden())
  for (column, row, reason) in [
    (
      22,
      30,
      "This soil is too far from anywhere that your chair can go, or something is in the way.",
    ),
    (4, 29, "This soil is 10 cm high, and you can work from 40 to 100 cm."),
    (4, 33, "This soil is 130 cm high, and you can work from 40 to 100 cm."),
    (26, 46, "Your whole chair can't get here from the door."),
    (26, 10, "Your chair can't go on this lawn."),
  ] {
    send_to(tab, column, row)
    expect text_of(tab, "#outcome") == reason and tab.count(css(".route")) == 0
  }
}

test "soil behind a taller bed is out of reach, wherever the page shows it" {
  tab = open_with(with_two_beds(Plan(40, 40), 40, 100, 40))
  expect text_of(tab, "#usable") == "0.80 m²" and text_of(tab, "#share") == "25% of 3.20 m² of soil"
  expect text_of(tab, "#unreachable dd") == "2.40 m² | 0.00 m² | 0.00 m²"
  expect tab.texts(css(".beds tbody tr")) == [
    "A 100 cm 0.80 m² 0.80 m² 0.00 m² 100% All in reach",
    "B 40 cm 2.40 m² 0.00 m² 2.40 m² 0% Too far, or something is in the way",
  ]
  expect drawn(tab, "out-of-reach")
    == List.filled_by(6, row => "M0 {270 + 10 * row}H400v10H0z").join("")

  // The one row of flowers is in the near bed.
  flowers = [0, 1, 2, 3].map(kind => drawn(tab, "bloom-{kind}")).join("").split('M').list()[1..]
  expect flowers.size == 20 and flowers.all(flower => flower.ends_with(" 260h0"))
  expect drawn(tab, "seedlings") == ""

  send_to(tab, 20, 28)
  expect text_of(tab, "#outcome")
    == "This soil is too far from anywhere that your chair can go, or something is in the way."
  expect tab.count(css(".route")) == 0
}

test "a second pick takes over from the first, and a change to the plan clears the route" {
  tab = open_with(alley_garden())
  send_to(tab, 9, 38)
  send_to(tab, 9, 10)
  wait(3s)
  expect rider(tab) == "translate(95 105) rotate(90)"
  expect text_of(tab, "#outcome")
    == "You can get here after a ride of 1.6 m, and back, with no reversing."

  tab.click("Wall")
  drag(tab, (0, 18), (3, 18))
  tab.click("Try a spot")
  expect tab.count(css(".route")) == 0 and rider(tab) == "translate(95 -55) rotate(90)"
}

test "the line under the plan describes the cell that's pointed at" {
  tab = open_with(alley_garden())
  point(tab, 13, 30)
  expect text_of(tab, ".readout") == "1.3 m across, 3.0 m out · Bed, 60 cm high · in reach"
  point(tab, 9, 35)
  expect text_of(tab, ".readout") == "0.9 m across, 3.5 m out · Paving · needs reversing"

  for (column, row, ending) in [
    (9, 10, "Paving · room to turn"),
    (26, 46, "Paving · can't get there"),
    (26, 10, "Lawn · in the way"),
    (22, 30, "Bed, 60 cm high · too far to reach"),
    (4, 29, "Bed, 10 cm high · too low"),
    (4, 33, "Bed, 130 cm high · too high"),
  ] {
    point(tab, column, row)
    expect text_of(tab, ".readout").ends_with(ending)
  }
}

test "a route that has to reverse says so, and draws that part apart" {
  // Her seat only gets beside the corner of this bed by shunting to and fro.
  tab = open_with(Example.courtyard.plan())
  send_to(tab, 5, 44)
  expect text_of(tab, "#outcome").ends_with(" m, some of it in reverse.")
  expect drawn(tab, "reversing") != ""

  // Shunting would get her nearer to the next cell too, but she can reach that one without it.
  send_to(tab, 6, 44)
  expect text_of(tab, "#outcome").ends_with(" m. You'd have to reverse to get back.")
  expect drawn(tab, "reversing") == ""
}

test "a route is dropped when the chair changes" {
  tab = open_with(alley_garden())
  send_to(tab, 9, 38)
  expect tab.count(css(".target")) == 1
  tab.type("Chair width slider", "80")
  wait(3s)
  expect tab.count(css(".target")) == 0 and rider(tab) == "translate(95 -55) rotate(90)"
}

test "the chair follows a path that's brushed on a gentle slant" {
  tab = open_with(lawn_with_square(100, 50))
  tab.click("Paving")
  tab.click("Brush")
  tab.type("Brush width", "9")
  drag(tab, (11, 11), (71, 27))
  expect listed(tab) == ["Dead end"]

  tab.click("Try a spot")
  send_to(tab, 66, 26)
  expect text_of(tab, "#outcome").starts_with("You can get here after")
  expect text_of(tab, "#outcome").ends_with(" m. You'd have to reverse to get back.")
  expect text_of(tab, ".readout") == "6.6 m across, 2.6 m out · Paving · needs reversing"

  tab.click(css(".tools button", text: "Bed"))
  tab.click("Rectangle")
  drag(tab, (60, 31), (63, 32))
  expect text_of(tab, "#usable") == "0.08 m²" and text_of(tab, "#share").starts_with("100%")
}

test "under a leaf, soil says why it's out of reach, and any other ground names the door" {
  var plan = hung(terrace(15), :hinged_left)
  for row, ground in [Ground.bed(70), :bed(10), :bed(130), :steps, :furniture, :lawn] {
    fill(edit plan, ground, 19, row, 1, 1)
  }

  tab = open_with(plan)
  for row, start in [
    "This soil is too far", "This soil is 10 cm", "This soil is 130 cm", "The open door",
    "The open door", "The open door",
  ] {
    send_to(tab, 19, row)
    expect text_of(tab, "#outcome").starts_with(start)
  }
}
