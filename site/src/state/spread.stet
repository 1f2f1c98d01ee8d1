// Plays the shading outward from the door.
import ./design
import ./results
import ../drawing/wave { Wave }
import ../rules/survey { Survey }

const milliseconds = 1500.0

// How far it has got, from 0 to 1.
var part = 1.0

pub live is_over = @part >= 1.0

live ripple: Wave? = if not @is_over and results.latest is some(found) { Wave(found) } else { none }

// As much of the latest survey as should be shaded now.
pub live shaded: Survey? = if results.latest is some(found) and @ripple is some(spreading) {
  spreading.reveal_in(found, @part)
} else {
  results.latest
}

pub action replay() {
  restart if running

  @part = 0.0
  await until results.is_current
  start = await Window.next_frame()
  while not @is_over {
    now = await Window.next_frame()
    @part = (now - start) / milliseconds
  }
}

// It plays unasked only for someone who doesn't mind motion.
pub fn introduce() {
  if not Window.matches_media("(prefers-reduced-motion: reduce)") { replay() }
}

task welcome {
  if design.is_first_visit { introduce() }
}
