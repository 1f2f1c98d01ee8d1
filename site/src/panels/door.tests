// What the page says about getting out of the door.
import json
import test_tabs { BrowserTab, css, wait }
import ../rules/examples { Example, fill }
import ../rules/plan { Ground, Opening, Plan }
import ../rules/sketches { hung, island_bed, paved_patio, terrace }
import ../visitor {
  door_in, drag, drawn, listed, open_elsewhere, open_file, open_stored, open_with, send_to, settle,
  text_of,
}

with test_tabs

const no_room = "Your chair can't get all the way out. It needs more clear ground outside the door."

const cant_open = "The door can't open. Keep its swing clear of beds, furniture and walls."

// The ground that she gets to, and the usable area.
fn areas(tab: BrowserTab) -> (Text, Text) {
  (tab.texts(css("#travel dd"))[0], text_of(tab, "#usable"))
}

test "she starts turning in the doorway, so she gets all along a terrace 120 cm deep" {
  tab = open_with(terrace(12))
  expect areas(tab) == ("6.00 m²", "2.46 m²")
    and text_of(tab, "#share").ends_with("4.00 m² of soil")
  expect listed(tab) == ["Dead end"]
  expect text_of(tab, ".alert").starts_with("There's nowhere to turn")
}

test "an 80 cm door is too narrow for that turn, and is marked once" {
  tab = open_with(terrace(12, door_cells: 8))
  expect areas(tab) == ("0.96 m²", "0.30 m²")
  expect listed(tab).filter(title => title.ends_with(" cm")) == ["Door, 80 cm"]
}

test "she goes round an island bed, and back into the doorway" {
  tab = open_with(island_bed())
  expect areas(tab) == ("20.64 m²", "5.20 m²")
  expect text_of(tab, "#share").ends_with("9.36 m² of soil") and listed(tab) == []

  send_to(tab, 30, 44)
  expect text_of(tab, "#outcome").ends_with("and back, with no reversing.")
}

test "what she gets to part way out counts" {
  tab = open_with(terrace(8))
  expect text_of(tab, ".alert") == no_room
  expect areas(tab) == ("0.80 m²", "0.33 m²")
    and text_of(tab, "#share").ends_with("6.00 m² of soil")
}

test "a turning circle may take in part of a wide doorway" {
  tab = open_with(terrace(8, door_cells: 18))
  expect text_of(tab, ".alert") == "" and text_of(tab, "#travel dd") == "4.00 m² | 1.20 m²"
  expect text_of(tab, "#usable") == "2.46 m²"
}

test "steps right across the door keep her in the doorway, which isn't a dead end" {
  var plan = Plan(40, 40)
  plan.place_door(15, 9)
  fill(edit plan, :steps, 15, 0, 9, 1)
  tab = open_with(plan)
  expect areas(tab).0 == "0.00 m²" and text_of(tab, ".alert") == no_room
  expect listed(tab) == ["Cut off"]
}

const choices: List<Text> = [
  "Slides or opens in",
  "Opens out, hinged left",
  "Opens out, hinged right",
  "A pair that opens out",
]

fn choose(tab: BrowserTab, choice: Str) {
  tab.click("Size and door")
  tab.click(choice)
  tab.click("Apply")
  settle()
}

fn chosen(tab: BrowserTab) -> Text {
  tab.click("Size and door")
  checked = choices.filter(choice => tab.is_checked(choice))
  tab.press("escape")
  checked.join(" | ")
}

test "the choice can be undone, and stays when she moves the door, resizes or reloads" {
  set_time_limit(120s)
  choice = each(choices[1..])
  tab = open_with(Plan(30, 30))
  choose(tab, choice)
  tab.click("Undo")
  expect chosen(tab) == "Slides or opens in" and tab.is_disabled("Undo")

  tab.click("Redo")
  drag(tab, (12, -1), (22, -1))
  expect door_in(tab) == "translate(200 0)" and chosen(tab) == choice

  tab.click("Size and door")
  tab.type("Along the house", "20")
  tab.click("Apply")
  tab.reload()
  expect door_in(tab) == "translate(110 0)" and chosen(tab) == choice
}

test "the form follows a choice that's made in another tab" {
  var plan = Plan(30, 30)
  tab = open_with(plan)
  plan.door.opening = :pair
  tab.store(:local, "plan", json.encode(plan), is_heard: false)
  tab.click("Size and door")
  tab.type("Along the house", "40")
  tab.click("Apply")
  expect chosen(tab) == "A pair that opens out"
}

test "the courtyard is as it was, also if it was stored or saved before there was a choice" {
  grid = json.encode(Example.courtyard.plan().grid)
  before = `{"columns":72,"rows":52,"door":{"column":12,"cells":9},"grid":` + grid + `}`
  (is_stored, is_from_file) = each((false, false), (true, false), (false, true))
  var stored: Text? = none
  if is_stored { stored = before }
  if is_from_file { stored = json.encode(Example.empty.plan()) }
  tab = open_stored(stored, none)
  if is_from_file { open_file(tab, `{"chair":{},"plan":` + before + `}`) }

  expect chosen(tab) == "Slides or opens in" and not tab.screen().contains("couldn't be read")
  expect areas(tab) == ("17.56 m²", "6.98 m²")
  expect listed(tab)
    == ["Pinch point, 60 cm", "Pinch point, 80 cm", "Dead end", "Dead end", "Cut off"]
}

test "an open leaf can shut her out of one side of a terrace, or of both" {
  (choice, ground, usable) = each(
    ("Slides or opens in", "7.50 m²", "2.46 m²"),
    ("Opens out, hinged left", "4.53 m²", "1.51 m²"),
    ("Opens out, hinged right", "4.38 m²", "1.46 m²"),
    ("A pair that opens out", "1.63 m²", "0.33 m²"),
  )

  tab = open_with(terrace(15))
  choose(tab, choice)
  expect areas(tab).0 == ground and areas(tab).1 == usable
}

test "a leaf counts as a wall for the trouble spots, and Try a spot says that it stands there" {
  tab = open_with(hung(terrace(15), :hinged_left))
  expect listed(tab) == ["Pinch point, 60 cm", "Cut off"]
  expect tab.texts(css(".findings small"))[1] == "2.88 m² that you can't get to."
  expect tab.attribute(css("#plan .gap"), "d") == "M195 90L195 150"

  send_to(tab, 19, 4)
  expect text_of(tab, "#outcome") == "The open door stands here."
  expect text_of(tab, ".readout").ends_with("Paving, under the open door · in the way")
}

test "under a leaf, soil says why it's out of reach, and any other ground names the door" {
  var plan = hung(terrace(15), :hinged_left)
  for row, ground in [Ground.bed(70), :bed(10), :bed(130), :steps, :furniture, :lawn] {
    fill(edit plan, ground, 19, row, 1, 1)
  }

  tab = open_with(plan)
  for row, start in [
    "This soil is too far", "This soil is 10 cm", "This soil is 130 cm", "The open door",
    "The open door", "The open door",
  ] {
    send_to(tab, 19, row)
    expect text_of(tab, "#outcome").starts_with(start)
  }
}

test "soil under a leaf or behind it stays in its bed, after a reload and in a file too" {
  var plan = paved_patio()
  fill(edit plan, :bed(70), 0, 0, 20, 6)
  tab = open_with(plan)
  expect text_of(tab, "#usable") == "1.03 m²"
  choose(tab, "Opens out, hinged left")
  tab.click("Undo")
  settle()
  expect text_of(tab, "#usable") == "1.03 m²"

  choose(tab, "Opens out, hinged left")
  tab.reload()
  away = open_elsewhere(tab)
  wait(2s)  // On a first visit, the shading takes a moment to spread.
  for shown in [tab, away] {
    expect text_of(shown, ".beds tbody tr")
      == "A 70 cm 1.20 m² 0.91 m² 0.29 m² 75% Part of it is too far"
    expect text_of(shown, "#unreachable dd") == "0.29 m² | 0.00 m² | 0.00 m²"
    expect drawn(shown, "out-of-reach").contains("M190 30H200v10H190z")
  }
}

test "furniture in a leaf's swing keeps the door shut, and furniture just beyond it doesn't" {
  (column, opening, ground) = each(
    (26, Opening.slides, "19.99 m²"),
    (26, Opening.hinged_left, "0.00 m²"),
    (27, Opening.hinged_left, "19.90 m²"),
    (27, Opening.hinged_right, "0.00 m²"),
  )

  var plan = hung(paved_patio(), opening)
  fill(edit plan, :furniture, column, 6, 1, 1)
  tab = open_with(plan)
  expect areas(tab).0 == ground
  expect text_of(tab, ".alert") == if ground == "0.00 m²" { cant_open } else { "" }
}

test "she reaches nothing through a door that can't open" {
  tab = open_with(hung(terrace(8), :hinged_left))
  expect text_of(tab, ".alert") == cant_open and areas(tab) == ("0.00 m²", "0.00 m²")
  expect text_of(tab, ".beds tbody tr").ends_with("Too far, or something is in the way")

  send_to(tab, 24, 8)
  expect text_of(tab, "#outcome").starts_with("This soil is too far")
  expect tab.count(css(".route, #rider")) == 0
}

test "a bed that only touches the swing lets the door open" {
  expect text_of(open_with(hung(terrace(9), :hinged_left)), ".alert") == no_room
}

test "a door that's too narrow gets the alert about its width, even if it can't open" {
  tab = open_with(hung(terrace(each(8, 5), door_cells: 6), :hinged_left))
  expect text_of(tab, ".alert") == "Your chair can't get out. It needs a door at least 65 cm wide."
}

test "each leaf is drawn with its swing, and they're marked if the door can't open" {
  tab = open_with(terrace(8))
  expect tab.count(css(".leaf, .swing")) == 0

  choose(tab, "Opens out, hinged left")
  expect drawn(tab, "swing") == "M200 0H290A90 90 0 0 1 200 90z"
  expect tab.count(css(".blocked .leaf[x='190'][width='10'][height='90']")) == 1

  choose(tab, "Opens out, hinged right")
  expect drawn(tab, "swing") == "M290 0H200A90 90 0 0 0 290 90z"
  expect tab.count(css(".blocked .leaf[x='290'][width='10'][height='90']")) == 1

  choose(tab, "A pair that opens out")
  expect tab.count(css(".leaf[height='50']")) == 2 and tab.count(css(".open-door.blocked")) == 0
  expect tab.count(css(".swing[d='M200 0H250A50 50 0 0 1 200 50z']")) == 1
  expect tab.count(css(".swing[d='M290 0H240A50 50 0 0 0 290 50z']")) == 1
}
