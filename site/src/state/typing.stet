// The measurement that she's typing, and when that entry is taken.
import widgets/toasts
import ./design
import ../rules/measures { Measure, Refusal }

data Entry { measure: Measure, typed: Text }

// It's kept here and not left to the field, so that it can be ended while the field has the focus.
var unfinished: Entry? = none

pub fn typed_in(measure: Measure) -> Text? {
  if @unfinished is some(entry) and entry.measure == measure { entry.typed } else { none }
}

pub fn change(measure: Measure, typed: Str) { @unfinished = Entry { measure, typed } }

// Takes or refuses the entry, if there is one.
pub fn finish() {
  if @unfinished.take() is some(entry) { enter(entry.measure, entry.typed) }
}

// A finger on a slider leaves the focus in the field, so this has to end her entry first.
pub fn set_by_slider(measure: Measure, centimeters: Int) {
  finish()
  enter(measure, "{centimeters}")
}

fn enter(measure: Measure, typed: Str) {
  design.change_chair(mine => measure.enter(edit mine, typed)) catch refusal {
    toasts.show(notice(measure, refusal), kind: :warning)
  }
}

fn notice(measure: Measure, refusal: Refusal) -> Text {
  match refusal {
    :unreadable => "Type a number, such as 66.5 or 26 in."
    :outside_limits => "{measure.label} can be from {measure.least} to {measure.most} cm."
    :heights_cross => "The lowest soil can't be above the highest."
  }
}
