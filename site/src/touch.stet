// The browser moves a slider as soon as a finger lands on it, even if that goes on to scroll the
// page. This holds every slider still until the finger is dragging it sideways.
import browser

// A slider that's being held at `value`, and the finger that landed on it.
data Hold {
  slider: HTMLInputElement,
  value: Text,
  finger: Int,
  x: F64,
  y: F64,
  may_drag: Bool = true,
}

var holds: List<Hold> = []

// These listeners capture, so that they hear each event before a slider's own handlers do.
pub fn guard_sliders() {
  window.on_touchstart(event => land(event), capture: true, passive: true)
  window.on_touchmove(event => move(event), capture: true, passive: true)
  window.on_touchend(event => lift(event), capture: true)
  window.on_touchcancel(event => lift(event), capture: true)
  window.on_pointercancel(_ => rule_out_drags(), capture: true)
  window.on_input(event => hold_still(event), capture: true)
}

fn land(event: TouchEvent) {
  for touch in event.changed_touches {
    slider = touch.target.as<HTMLInputElement>() else continue
    if slider.type != "range" { continue }
    @holds.push(Hold {
      slider,
      value: slider.value,
      finger: touch.identifier,
      x: touch.client_x,
      y: touch.client_y,
    })
  }

  if event.touches.size > 1 { rule_out_drags() }
}

// The browser has begun to scroll, or a second finger has made this a pinch.
fn rule_out_drags() {
  for edit hold in @holds { hold.may_drag = false }
}

fn move(event: TouchEvent) {
  [touch] = event.touches else return
  (x, y) = (touch.client_x, touch.client_y)
  @holds.retain(hold => not (hold.may_drag and (x - hold.x).abs() > (y - hold.y).abs()))
}

fn lift(event: TouchEvent) {
  down = event.touches.map(touch => touch.identifier)
  @holds.retain(hold => down.has(hold.finger))
}

fn hold_still(event: Event) {
  for hold in @holds {
    if hold.slider.is_same_node(event.target?.as<Node>()) {
      hold.slider.value = hold.value
      event.stop_immediate_propagation()
    }
  }
}
