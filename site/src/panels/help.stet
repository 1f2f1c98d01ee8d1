// Explains what the shading means, and what the page takes for granted.
import widgets/dialog
import widgets/shortcuts
import ../commands
import ../rules/pinches { elbow_room }
import ../rules/plan { tallest_bed }
import ../rules/reach { deepest_drop }

pub view Help(on.close) {
  <dialog.Dialog class="help" aria-labelledby="help-heading" on.close={on.close()}>
    <h2 id="help-heading" tabindex="-1" autofocus>"How it works"</h2>
    <p>
      "Enter your chair's size and your reach, and then paint your patio. Each cell is 10 cm square. "
      "Use an oval for a planter, paint paving to erase, and drag the door to move it. "
      "A press more than 10 cm inside the house paints nothing. "
      "A bed's label gives its name and its height."
    </p>
    <h3>"Your measurements"</h3>
    <p>
      "Type a number, with up to two decimals after a point or a comma. A unit may follow: cm, mm, "
      "in or \". No unit means cm, and an inch is 2.54 cm. Capitals, and spaces around the number "
      "or the unit, don't matter."
    </p>
    <p>
      "The page keeps a whole number of centimeters, less than 1 cm from what you typed, and the "
      "field then shows that. It rounds to the safe side: up for your chair's size, its turning "
      "space and the lowest soil, and down for your reach and the highest soil. Each soil height "
      "can be from 0 to {tallest_bed} cm. Their slider follows them, and moving one handle leaves the "
      "other height alone."
    </p>
    <p>
      "An entry is refused if it's empty or has any other form, if it's outside the field's limits, "
      "however slightly, or if the lowest soil would be above the highest once it's rounded. Equal "
      "heights are fine. A notice gives the first reason that applies, and the field goes back to "
      "what it had."
    </p>
    <h3>"The doorway and the door"</h3>
    <p>
      "Behind the door is level floor, as wide as the door, with wall at each side. It's as deep as "
      "your chair is long, rounded up to 10 cm. You start wholly in it, facing straight out, and a "
      "round trip ends wholly in it, facing in. You can steer, turn and reverse there as on paving, "
      "and reach soil from there, though not through the house's wall. Rides are measured from "
      "there, but it isn't patio, so it's never painted, shaded, counted or listed as a trouble spot."
    </p>
    <p>
      "Choose how the door opens under Size and door, where left and right are as on the plan. "
      "A single leaf is as long as the door is wide, and each of a pair is half that, rounded up to "
      "10 cm. An open leaf stands square to the house, on the 10 cm strip beside its hinge, and "
      "counts as a wall. What's painted under it is kept, but soil there is out of reach."
    </p>
    <p>
      "Each leaf swings through a quarter circle in front of the opening. If that overlaps any part "
      "of a bed, furniture or a wall, the door can't open, and you get to nothing and reach nothing. "
      "Only touching is fine."
    </p>
    <p>
      "You see one alert, the first that applies: the door is too narrow, it can't open, your chair "
      "can't get all the way out, or there's nowhere to turn. What you get to or reach part way out "
      "still counts."
    </p>
    <h3>"Getting around"</h3>
    <p>
      "The page rolls your chair out of the doorway and tries every way on from there. A place counts "
      "only if the whole chair gets to it, with no part over steps, beds, furniture or walls. "
      "Turning right around takes your whole turning space, and turning a corner takes part of it."
    </p>
    <p>
      "A gap is a pinch point if it leaves less than {elbow_room} cm for your hands, both sides together. "
      "Gaps are measured to the door's sides, and never to its opening."
    </p>
    <h3>"Reaching the soil"</h3>
    <p>
      "Soil counts if it's in your height range, and within the half oval ahead of your seat from "
      "somewhere that the chair can go. You can't reach through a wall, furniture or a bed that's too high. "
      "A bed also blocks your arm from any soil that's more than {deepest_drop} cm lower than it, though "
      "you may still reach that soil from another side."
    </p>
    <p class="alert">
      "This is a sketch. It doesn't know about slopes, doorsteps or just how your chair steers, so "
      "chalk a tight layout on the ground and try it before you build."
    </p>
    <details>
      <summary>"Keyboard shortcuts"</summary>
      <shortcuts.Sheet commands={commands.all}/>
    </details>
    <footer><button class="primary" on.click={on.close()}>"Close"</button></footer>
  </dialog.Dialog>
}
