import json
import test_tabs { BrowserTab, css, open_tab, wait }
import ./rules/chair { Chair, Length }
import ./rules/examples { Example }
import ./rules/plan { CellCount, Plan }
import ./rules/sketches { covered_in, paved_patio }
import ./state/painting { Tool }
import ./visitor { door_in, drag, drawn, listed, open_with, point, send_to, settle, swipe, text_of }

with test_tabs

// A paved square of 3 m, with the bed tool in hand.
fn ready_to_paint() -> BrowserTab {
  tab = open_with(Plan(30, 30))
  tab.click("Bed")
  tab
}

test "a bed that's dragged out is planted as far as she can reach" {
  tab = ready_to_paint()
  drag(tab, (29, 29), (0, 20))
  expect drawn(tab, "bed-frame") == "M0 200H300M0 300H300M0 200V300M300 200V300"
  expect text_of(tab, "#share").ends_with("of 3.00 m² of soil")
  expect drawn(tab, "out-of-reach").ends_with("M0 290H300v10H0z")
  expect not drawn(tab, "out-of-reach").contains(" 200H")
}

test "each tool paints its own ground" {
  tab = ready_to_paint()
  for (tool, layer) in [
    ("Gravel", "gravel"), ("Lawn", "lawn"), ("Steps", "steps"), ("Furniture", "furniture"),
    ("Wall", "wall"),
  ] {
    tab.click(tool)
    drag(tab, (2, 20), (4, 20))
    expect drawn(tab, layer) == "M20 200H50v10H20z"
  }

  tab.click("Paving")
  drag(tab, (3, 20), (3, 20))
  expect drawn(tab, "wall") == "M20 200H30v10H20zM40 200H50v10H40z"
}

test "a bed takes the height that's set" {
  tab = ready_to_paint()
  tab.type("Bed height", "105")
  expect tab.has_text(css("#bed-height"), "Too high")
  drag(tab, (0, 20), (4, 21))
  expect text_of(tab, "#unreachable dd") == "0.00 m² | 0.00 m² | 0.10 m²"
}

test "an oval has no corners, and a brush follows the pointer" {
  tab = ready_to_paint()
  tab.click("Oval")
  drag(tab, (0, 20), (4, 24))
  expect text_of(tab, "#usable") == "0.21 m²"

  tab.click("Lawn")
  tab.click("Brush")
  tab.type("Brush width", "1")
  point(tab, 10, 25)
  tab.pointer_down()
  point(tab, 14, 25)
  point(tab, 14, 26)
  tab.pointer_up()
  expect drawn(tab, "lawn") == "M100 250H150v10H100zM140 260H150v10H140z"
}

test "a drag shows its size and its effect, and Escape takes it back" {
  tab = ready_to_paint()
  point(tab, 0, 20)
  tab.pointer_down()
  point(tab, 11, 22)
  settle()
  expect text_of(tab, "#dragged-size") == "120 × 30 cm" and text_of(tab, "#usable") == "0.36 m²"

  tab.press("escape")
  point(tab, 15, 25)
  tab.pointer_up()
  settle()
  expect text_of(tab, "#usable") == "0.00 m²" and tab.is_disabled("Undo")
}

test "a drag stops at the patio's edge" {
  tab = ready_to_paint()
  drag(tab, (28, 28), (34, 32))
  expect drawn(tab, "soil") == "M280 280H300v10H280zM280 290H300v10H280z"
}

test "a touch that's interrupted paints nothing" {
  tab = ready_to_paint()
  tab.finger_down(css("#plan"), 25.0, 205.0)
  tab.finger_move(css("#plan"), 95.0, 235.0)
  expect tab.count(css("#plan path.soil")) == 1
  tab.cancel_touch()
  expect tab.count(css("#plan path.soil")) == 0

  drag(tab, (2, 20), (3, 20))
  expect drawn(tab, "soil") == "M20 200H40v10H20z"
}

test "Undo and Redo go a stroke at a time, and a stroke that changes nothing isn't one" {
  tab = ready_to_paint()
  drag(tab, (0, 20), (4, 21))
  drag(tab, (10, 20), (12, 20))
  drag(tab, (10, 20), (12, 20))
  tab.click("Undo")
  settle()
  expect text_of(tab, "#usable") == "0.10 m²"

  tab.press("ctrl+z")
  expect tab.is_disabled("Undo")
  tab.click("Redo")
  tab.press("ctrl+shift+z")
  tab.reload()
  settle()
  expect text_of(tab, "#usable") == "0.13 m²"
}

test "Undo doesn't erase another tab's work" {
  first = ready_to_paint()
  drag(first, (0, 20), (4, 21))
  second = open_tab("/")
  second.click("Bed")
  drag(second, (10, 20), (12, 20))
  expect text_of(first, "#usable") == "0.13 m²" and first.is_disabled("Undo")
}

test "the door slides along the house" {
  tab = ready_to_paint()
  drag(tab, (12, -1), (5, 3))
  expect door_in(tab) == "translate(30 0)"
  drag(tab, (4, -1), (40, -1))
  expect door_in(tab) == "translate(210 0)"
  expect tab.count(css("#plan path.soil")) == 0
}

test "a finger drags the door while Try a spot is chosen, and scrolls from the patio" {
  set_time_limit(120s)
  tab = open_with(Example.courtyard.plan(), on_phone: true)
  expect not swipe(tab, css("#plan"), (165.0, -55.0), (100.0, 0.0))
  expect door_in(tab) == "translate(220 0)"
  tab.tap("Undo")
  expect door_in(tab) == "translate(120 0)"

  expect swipe(tab, css("#plan"), (200.0, 200.0), (0.0, -200.0))
  expect door_in(tab) == "translate(120 0)" and tab.is_disabled("Undo")
  expect tab.count(css(".target")) == 0
}

// The door is at 120 to 200 across, which is narrow enough to get a marker on its threshold.
fn with_narrow_door() -> Plan {
  var narrow = paved_patio()
  narrow.place_door(12, 8)
  narrow
}

test "with any tool, a finger drags the door from any part of the doorway, whatever is drawn on it" {
  set_time_limit(120s)
  tab = open_with(with_narrow_door(), on_phone: true)
  send_to(tab, 16, 20)
  tab.tap(css(".tools button", text: each(Tool.all).label))
  wait(3s)

  // These are two corners, the marker, the chair's route and the label.
  for from in [(123.0, -3.0), (197.0, -107.0), (165.0, -6.0), (155.0, -40.0), (165.0, -120.0)] {
    expect not swipe(tab, css("#plan"), from, (100.0, 20.0))
    expect door_in(tab) == "translate(220 0)"
    tab.tap("Undo")
    wait(1s)
  }
}

test "with Try a spot, a swipe scrolls from anywhere round the doorway" {
  set_time_limit(120s)
  tab = open_with(with_narrow_door(), on_phone: true)
  for from in [(117.0, -55.0), (203.0, -55.0), (160.0, 6.0), (400.0, -55.0)] {
    expect swipe(tab, css("#plan"), from, (0.0, -100.0))
    expect tab.is_disabled("Undo") and tab.count(css(".target")) == 0
  }
}

test "two fingers zoom the plan, even if one is on the doorway" {
  set_time_limit(120s)
  tab = open_with(with_narrow_door(), on_phone: true)
  tab.tap(each("Try a spot", "Wall"))
  tab.finger_down(css("#plan"), 165.0, -55.0)
  tab.finger_down(css("#plan"), 265.0, 45.0, finger: 2)
  tab.finger_move(css("#plan"), 465.0, 245.0, finger: 2)
  tab.finger_move(css("#plan"), 105.0, -55.0)
  tab.finger_up()
  tab.finger_up(finger: 2)

  // The browser has taken the gesture over, or else the door would have moved.
  expect door_in(tab) == "translate(120 0)" and tab.is_disabled("Undo")
}

test "the doorway is drawn as wide as the door, and as deep as the chair is long, rounded up" {
  (length, depth) = each((70, 70), (101, 110), (110, 110), (111, 120), (160, 160))
  tab = open_with(Plan(30, 30), gardener: Chair { length: Length(length) })
  expect ["y", "width", "height"].map(name => tab.attribute(css(".doorway"), name) else "")
    == ["{-depth}", "90", "{depth}"]

  // A drag from the back of it moves the door, and paints nothing.
  tab.click("Bed")
  drag(tab, (12, -depth / 10), (5, -3))
  expect door_in(tab) == "translate(30 0)"
  expect tab.count(css("#plan path.soil")) == 0

  drag(tab, (2, 20), (3, 20))
  expect drawn(tab, "soil") == "M20 200H40v10H20z"
}

test "the doorway's label holds its word, and stays on the drawing" {
  set_time_limit(120s)
  var narrow = covered_in(:lawn, 20, CellCount(each(20, 120)))
  (column, cells) = each((0, 6), (14, 6), (0, 20))
  narrow.place_door(column, cells)
  tab = open_with(narrow)
  expect text_of(tab, ".doorway-label") == "Doorway"

  boxes =
    ["#plan", ".doorway-label rect", ".doorway-label text"].map(it => tab.bounding_box(css(it)))
  for i in 1..boxes.size {
    (outer, inner) = (boxes[i - 1], boxes[i])
    expect outer.x < inner.x and inner.x + inner.width < outer.x + outer.width
  }
}

fn ready_to_wall() -> BrowserTab {
  tab = open_with(paved_patio())
  tab.click("Wall")
  tab
}

test "a press deep in the house paints nothing, and a stroke can still run on over it" {
  tab = ready_to_wall()
  drag(tab, (5, -8), (5, -8))
  drag(tab, (5, -8), (5, 2))
  expect tab.texts(css("#travel dd"))[0] == "20.00 m²" and tab.is_disabled("Undo")

  drag(tab, (5, 2), (5, -8))
  expect drawn(tab, "wall") == "M50 0H60v10H50zM50 10H60v10H50zM50 20H60v10H50z"
}

test "a press paints the first row from up to 10 cm inside the house" {
  tab = ready_to_wall()
  tab.click(each("Rectangle", "Brush"))
  for (y, paints) in [(-11.0, false), (-9.0, true)] {
    tab.point_at(css("#plan"), 55.0, y)
    tab.pointer_down()
    tab.pointer_up()
    expect tab.is_enabled("Undo") == paints
  }
}

// The corner of the cell that's outlined, and the place that the line under the plan gives.
fn pointed_at(tab: BrowserTab) -> Text {
  place = text_of(tab, ".readout").cut_text(" · ").0
  if tab.count(css(".cursor")) == 0 { return place }
  corner = ["x", "y"].map(name => tab.attribute(css(".cursor"), name) else "")
  "{corner.join(" ")}: {place}"
}

test "pointing deep in the house outlines and describes no cell" {
  tab = ready_to_wall()
  tab.point_at(css("#plan"), 55.0, -5.0)
  expect pointed_at(tab) == "50 0: 0.5 m across, 0.0 m out"
  tab.point_at(css("#plan"), 55.0, -75.0)
  expect pointed_at(tab) == ""
}

test "a cell is outlined and described just where a press would paint it" {
  set_time_limit(120s)
  tab = ready_to_wall()
  for x in [5, 195, 245, 295, 495] {
    for y in [-125, -75, -11, -9, 5, 395] {
      // A press on the doorway drags the door.
      if x == 245 and -10 < y < 0 { continue }
      tab.point_at(css("#plan"), F64(x), F64(y))
      before = pointed_at(tab)
      tab.pointer_down()
      tab.pointer_up()
      expect pointed_at(tab) == before and tab.is_enabled("Undo") == (before != "")
      if before != "" {
        expect drawn(tab, "wall").starts_with("M{before.cut(':').0}H")
        tab.press("ctrl+z")
      }
    }
  }
}

test "a stroke or the door keeps its cell while it's dragged over the house" {
  tab = ready_to_wall()
  tab.click("Brush")
  tab.type("Brush width", "1")
  (column, row) = each((5, 2), (24, -5))
  point(tab, column, row)
  tab.pointer_down()
  point(tab, 8, -8)
  expect pointed_at(tab) == "80 0: 0.8 m across, 0.0 m out"
  tab.pointer_up()
  expect pointed_at(tab) == "" and tab.is_enabled("Undo")
}

test "a click beside the patio paints the nearest cell" {
  tab = ready_to_wall()
  drag(tab, (-2, 20), (-2, 20))
  expect drawn(tab, "wall") == "M0 200H10v10H0z"
}

test "Try a spot picks nothing just inside the house, though a cell is outlined there" {
  tab = ready_to_wall()
  tab.click("Try a spot")
  send_to(tab, 5, -1)
  expect pointed_at(tab) == "50 0: 0.5 m across, 0.0 m out"
  expect tab.count(css(".target, .route")) == 0

  send_to(tab, 5, 0)
  expect text_of(tab, "#outcome").starts_with("You can get here")
}

test "a press deep in the house doesn't finish the keyboard's stroke" {
  tab = ready_to_wall()
  tab.press_in(css("#plan"), "enter")
  expect drawn(tab, "wall") == "M250 200H260v10H250z"
  drag(tab, (5, -8), (5, -8))
  expect drawn(tab, "wall") == "" and tab.is_disabled("Undo")
}

fn press_each(tab: BrowserTab, keys: Str) {
  for key in keys.words() { tab.press(key) }
  settle()
}

test "the keyboard alone can paint a bed, and send the chair to it" {
  tab = open_with(Plan(30, 30))
  tab.focus(css("#plan"))
  press_each(tab, "6 shift+down enter right right down enter")
  expect drawn(tab, "bed-frame") == "M150 200H180M150 220H180M150 200V220M180 200V220"

  press_each(tab, "1 space")
  expect text_of(tab, "#outcome").starts_with("You can reach this soil")
}

test "moving the mouse doesn't disturb the keyboard's stroke" {
  tab = ready_to_wall()
  tab.focus(css("#plan"))
  press_each(tab, "enter right")
  point(tab, 5, 5)
  press_each(tab, "right enter")
  expect drawn(tab, "wall") == "M250 200H280v10H250z" and tab.is_enabled("Undo")
}

test "the cursor stops at the edge, and a stroke that's left half done is dropped" {
  tab = ready_to_paint()
  tab.focus(css("#plan"))
  press_each(tab, "enter shift+left shift+left shift+left shift+left")
  expect text_of(tab, "#dragged-size") == "160 × 10 cm"

  tab.focus("Chair width")
  expect tab.count(css("#plan path.soil")) == 0 and tab.is_disabled("Undo")
}

test "typing a number in a field doesn't change the tool" {
  tab = ready_to_paint()
  tab.type("Chair width", "72")
  expect text_of(tab, ".tools [aria-pressed=true]") == "Bed"
}

test "painting goes on when the browser's storage is full" {
  tab = ready_to_paint()
  tab.set_storage_full(true)
  drag(tab, (0, 20), (4, 21))
  drag(tab, (10, 20), (12, 20))
  expect text_of(tab, "#usable") == "0.13 m²"
}

test "a right click paints nothing" {
  tab = ready_to_paint()
  tab.right_click(css("#plan"))
  expect tab.is_disabled("Undo")
  tab.click(css("#plan"))
  expect tab.is_enabled("Undo")
}

test "the cursor isn't left outside a patio that has been made smaller" {
  tab = open_with(Plan(60, 60))
  tab.press_in(css("#plan"), "shift+right")
  expect text_of(tab, ".readout") == "3.5 m across, 3.0 m out · Paving · room to turn"

  tab.press_in("Size and door", "enter")
  tab.type("Along the house", "20")
  tab.press_in("Apply", "enter")
  settle()
  expect text_of(tab, ".readout") == "" and tab.count(css(".cursor")) == 0
}

test "the cursor shows just while its cell is on the patio, whatever size that becomes" {
  tab = open_with(Plan(40, 40))
  tab.press_in(css("#plan"), "right")

  // It's in column 21 and row 20.
  (columns, rows) = (CellCount(each(21, 22)), CellCount(each(20, 21)))
  tab.store(:local, "plan", json.encode(Plan(columns, rows)))
  settle()
  is_on_patio = columns > 21 and rows > 20
  expect (tab.count(css(".cursor")) == 1) == is_on_patio
  expect text_of(tab, ".readout").starts_with("2.1 m across, 2.0 m out · Paving") == is_on_patio
}

test "the door's marker is drawn over the waiting chair" {
  set_time_limit(120s)
  var courtyard = Example.courtyard.plan()
  courtyard.place_door(12, 8)
  tab = open_with(courtyard)
  wait(5s)
  expect listed(tab)[0] == "Door, 80 cm"
  expect tab.bounding_box(css(".marker", text: "1")).overlaps(tab.bounding_box(css("#rider")))
  expect tab.count(css("#rider ~ g .marker", text: "1")) == 1
}

test "nothing but what she points at is drawn over a marker, wherever the chair is" {
  set_time_limit(120s)
  tab = open_with(with_narrow_door())
  if each(false, true) { send_to(tab, 16, 1) }
  wait(5s)
  expect tab.count(css(".marker")) == 1 and tab.count(css("#rider")) == 1
  expect tab.count(css("g:has(> .marker) ~ :not(.target, .cursor)")) == 0
}
