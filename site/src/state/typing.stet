// The measurement that she's typing. Other files only report what she does, and `hear` decides when
// that ends her entry.
import browser
import widgets/toasts
import ./design
import ../rules/chair { Chair }
import ../rules/measures { Measure, Refusal }

data Entry { measure: Measure, typed: Text, is_left: Bool = false }

// It's kept here and not left to the field, so that it can be ended while the field has the focus.
var unfinished: Entry? = none

pub fn typed_in(measure: Measure) -> Text? {
  if @unfinished is some(entry) and entry.measure == measure { entry.typed } else { none }
}

// All that can end an entry.
pub type Cue = enter_key | slider_moved | field_left | button_up | typed_again | plan_released

// Taking an entry can move the page, and refusing it can cover part of it. So neither happens
// while it could make a press land on something else.
pub fn hear(cue: Cue) {
  match cue {
    // A finger on a slider leaves the focus in the field, so the slider has to end the entry.
    :enter_key | :slider_moved => finish()

    // If she leaves by pressing something, the entry waits for the button to come up. By then the
    // browser has settled what's clicked, and hasn't yet clicked it. It can't wait if she starts
    // another entry first.
    :field_left if @is_button_down => if edit @unfinished is some(entry) { entry.is_left = true }
    :field_left => finish()
    :button_up | :typed_again => if @unfinished?.is_left == true { finish() }

    // A finger's drag on the plan gives none of those cues. A tap does, but only after this one.
    :plan_released => finish_after_tap()
  }
}

// As a finger lifts from a tap, the browser sends a mouse's events for it within this time.
const tap_delay = 50ms

action finish_after_tap() {
  restart if running

  if @unfinished is none { return }
  await sleep(tap_delay)
  finish()
}

// Her chair, once any entry that a press on the plan is ending has been taken or refused.
pub fn settled_chair() -> Chair {
  await until not finish_after_tap.running
  design.wheelchair
}

var is_button_down = false

task follow_button {
  window.on_mousedown(event => @is_button_down = event.button == 0, capture: true)
  window.on_mouseup(_ => let_go(), capture: true)

  // The page doesn't hear the button come up over a menu or a disabled control.
  window.on_mousemove(event => if event.buttons == 0 { let_go() }, capture: true)
}

fn let_go() {
  @is_button_down = false
  hear(:button_up)
}

pub fn change(measure: Measure, typed: Str) {
  hear(:typed_again)
  @unfinished = Entry { measure, typed }
}

// The number goes in as if she had typed it, so that the claims of `Measure.enter` cover sliders
// too: a handle's move is refused if it crosses a height that another tab has saved.
// `reads_whole_centimeters` proves that the text reads back as the same number.
pub fn set_by_slider(measure: Measure, centimeters: Int) {
  hear(:slider_moved)
  enter(measure, "{centimeters}")
}

// Takes or refuses the entry, if there is one.
fn finish() {
  if @unfinished.take() is some(entry) { enter(entry.measure, entry.typed) }
}

fn enter(measure: Measure, typed: Str) {
  design.change_chair(mine => measure.enter(edit mine, typed)) catch refusal {
    toasts.show(notice(measure, refusal), kind: :warning)
  }
}

fn notice(measure: Measure, refusal: Refusal) -> Text {
  match refusal {
    :unreadable => "Type a number, such as 66.5 or 26 in."
    :outside_limits => "{measure.label} can be from {measure.least} to {measure.most} cm."
    :heights_cross => "The lowest soil can't be above the highest."
  }
}
