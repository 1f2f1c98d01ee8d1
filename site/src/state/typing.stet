// The measurement that she's typing, and when that entry is taken.
import browser
import widgets/toasts
import ./design
import ../rules/measures { Measure, Refusal }

data Entry { measure: Measure, typed: Text, is_left: Bool = false }

// It's kept here and not left to the field, so that it can be ended while the field has the focus.
var unfinished: Entry? = none

pub fn typed_in(measure: Measure) -> Text? {
  if @unfinished is some(entry) and entry.measure == measure { entry.typed } else { none }
}

pub fn change(measure: Measure, typed: Str) {
  finish_if_left()
  @unfinished = Entry { measure, typed }
}

// Takes or refuses the entry, if there is one.
pub fn finish() {
  if @unfinished.take() is some(entry) { enter(entry.measure, entry.typed) }
}

fn finish_if_left() {
  if @unfinished?.is_left == true { finish() }
}

// Taking an entry can move the page, and refusing it can cover part of it. So one that she leaves
// by pressing something waits for the button to come up. By then the browser has settled what's
// clicked, and hasn't yet clicked it.
pub fn leave() {
  if edit @unfinished is some(entry) { entry.is_left = true }
  if not @is_pressing { finish() }
}

// A tap sends a mouse's events too, as the finger lifts.
var is_pressing = false

task follow_presses {
  window.on_mousedown(event => @is_pressing = event.button == 0, capture: true)
  window.on_mouseup(_ => end_press(), capture: true)

  // The page doesn't hear the button come up over a menu or a disabled control.
  window.on_mousemove(event => if event.buttons == 0 { end_press() }, capture: true)
}

fn end_press() {
  @is_pressing = false
  finish_if_left()
}

// The plan hears a pointer lift before those events come, and a finger's drag sends none of them.
// So this gives them a moment, and then ends the entry if they haven't.
pub action finish_after_press() {
  restart if running

  if @unfinished is none { return }
  await sleep(50ms)
  finish()
}

// A finger on a slider leaves the focus in the field, so this has to end her entry first.
pub fn set_by_slider(measure: Measure, centimeters: Int) {
  finish()
  enter(measure, "{centimeters}")
}

fn enter(measure: Measure, typed: Str) {
  design.change_chair(mine => measure.enter(edit mine, typed)) catch refusal {
    toasts.show(notice(measure, refusal), kind: :warning)
  }
}

fn notice(measure: Measure, refusal: Refusal) -> Text {
  match refusal {
    :unreadable => "Type a number, such as 66.5 or 26 in."
    :outside_limits => "{measure.label} can be from {measure.least} to {measure.most} cm."
    :heights_cross => "The lowest soil can't be above the highest."
  }
}
