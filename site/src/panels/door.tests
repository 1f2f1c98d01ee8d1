// What the page says about getting out of the door.
import test_tabs { BrowserTab, css }
import ../rules/examples { fill }
import ../rules/plan { Plan }
import ../rules/sketches { terrace }
import ../visitor { open_with, send_to, text_of }

with test_tabs

const no_room = "Your chair can't get all the way out. It needs more clear ground outside the door."

// The ground that she gets to, and the usable area.
fn areas(tab: BrowserTab) -> (Text, Text) {
  (tab.texts(css("#travel dd"))[0], text_of(tab, "#usable"))
}

fn listed(tab: BrowserTab) -> List<Text> { tab.texts(css(".findings b")) }

test "she starts turning in the doorway, so she gets all along a terrace 120 cm deep" {
  tab = open_with(terrace(12))
  expect areas(tab) == ("6.00 m²", "2.46 m²")
    and text_of(tab, "#share").ends_with("4.00 m² of soil")
  expect listed(tab) == ["Dead end"]
  expect text_of(tab, ".alert").starts_with("There's nowhere to turn")
}

test "an 80 cm door is too narrow for that turn, and is marked once" {
  tab = open_with(terrace(12, door_cells: 8))
  expect areas(tab) == ("0.96 m²", "0.30 m²")
  expect listed(tab).filter(title => title.ends_with(" cm")) == ["Door, 80 cm"]
}

test "she goes round an island bed, and back into the doorway" {
  var plan = Plan(60, 50)
  plan.place_door(25, 9)
  fill(edit plan, :bed(70), 12, 12, 36, 26)
  tab = open_with(plan)
  expect areas(tab) == ("20.64 m²", "5.20 m²")
  expect text_of(tab, "#share").ends_with("9.36 m² of soil") and listed(tab) == []

  send_to(tab, 30, 44)
  expect text_of(tab, "#outcome").ends_with("and back, with no reversing.")
}

test "what she gets to part way out counts" {
  tab = open_with(terrace(8))
  expect text_of(tab, ".alert") == no_room
  expect areas(tab) == ("0.80 m²", "0.33 m²")
    and text_of(tab, "#share").ends_with("6.00 m² of soil")
}

test "a turning circle may take in part of a wide doorway" {
  tab = open_with(terrace(8, door_cells: 18))
  expect text_of(tab, ".alert") == "" and text_of(tab, "#travel dd") == "4.00 m² | 1.20 m²"
  expect text_of(tab, "#usable") == "2.46 m²"
}

test "steps right across the door keep her in the doorway, which isn't a dead end" {
  var plan = Plan(40, 40)
  plan.place_door(15, 9)
  fill(edit plan, :steps, 15, 0, 9, 1)
  tab = open_with(plan)
  expect areas(tab).0 == "0.00 m²" and text_of(tab, ".alert") == no_room
  expect listed(tab) == ["Cut off"]
}
