// The browser moves a slider as soon as a finger lands on it, even if that goes on to scroll the
// page. This holds every slider still until the finger is dragging it sideways.
import browser

// A finger that has gone fewer pixels than this has no direction yet, and can't have begun a
// scroll.
const wobble = 5.0

type Gesture = unsure | sideways | scroll_or_pinch

// A slider that's being held at `value`, and the finger that landed on it.
data Hold {
  slider: HTMLInputElement,
  value: Text,
  finger: Int,
  x: F64,
  y: F64,
  gesture: Gesture = :unsure,
}

var holds: List<Hold> = []

// These listeners capture, so that they hear each event before a slider's own handlers do. A finger
// that scrolls sends no more pointer events, so only its touch events say when it lifts.
pub fn guard_sliders() {
  window.on_touchstart(event => land(event), capture: true, passive: true)
  window.on_pointermove(event => move(event), capture: true)
  window.on_pointercancel(_ => rule_out_drags(), capture: true)
  window.on_touchend(event => lift(event), capture: true)
  window.on_touchcancel(event => lift(event), capture: true)
  window.on_input(event => hold_still(event), capture: true)
}

fn land(event: TouchEvent) {
  for touch in event.changed_touches {
    slider = touch.target.as<HTMLInputElement>() else continue
    if slider.type != "range" { continue }
    @holds.push(Hold {
      slider,
      value: slider.value,
      finger: touch.identifier,
      x: touch.screen_x,
      y: touch.screen_y,
    })
  }

  if event.touches.size > 1 { rule_out_drags() }
}

// The browser only says that it's scrolling a little after it has decided to, and it may have
// decided at any of the moves that one event stands for.
fn move(event: browser.PointerEvent) {
  for edit hold in @holds {
    for to in moves_in(event) {
      (across, down) = ((to.screen_x - hold.x).abs(), (to.screen_y - hold.y).abs())
      if hold.gesture == :scroll_or_pinch or max(across, down) < wobble { continue }
      hold.gesture = if across > down { :sideways } else { :scroll_or_pinch }
    }
  }
}

// A browser only lists them for a page that's served securely.
fn moves_in(event: browser.PointerEvent) -> List<browser.PointerEvent> {
  event.get_coalesced_events() catch _ { [event] }
}

fn rule_out_drags() {
  for edit hold in @holds { hold.gesture = :scroll_or_pinch }
}

fn lift(event: TouchEvent) {
  down = event.touches.map(touch => touch.identifier)
  @holds.retain(hold => down.has(hold.finger))
}

// Once a slider has moved, the finger may wander as it likes.
fn hold_still(event: Event) {
  @holds.retain(hold => hold.gesture != :sideways)
  for hold in @holds {
    if hold.slider.is_same_node(event.target?.as<Node>()) {
      hold.slider.value = hold.value
      event.stop_immediate_propagation()
    }
  }
}
