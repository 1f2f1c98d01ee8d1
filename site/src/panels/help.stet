// Explains what the shading means, and what the page takes for granted.
import widgets/dialog
import widgets/shortcuts
import ../commands
import ../rules/pinches { elbow_room }
import ../rules/reach { deepest_drop }

pub view Help(on.close) {
  <dialog.Dialog class="help" aria-labelledby="help-heading" on.close={on.close()}>
    <h2 id="help-heading" tabindex="-1" autofocus>"How it works"</h2>
    <p>
      "Enter your chair's size and your reach, and then paint your patio. Each cell is 10 cm square. "
      "Use an oval for a planter, paint paving to erase, and drag the door to move it. "
      "A bed's label gives its name and its height."
    </p>
    <h3>"Getting around"</h3>
    <p>
      "The page rolls your chair out of the door and tries every way on from there. A place counts "
      "only if the whole chair gets to it, with no part over steps, beds, furniture or walls. "
      "Turning right around takes your whole turning space, and turning a corner takes part of it."
    </p>
    <p>
      "A gap is a pinch point if it leaves less than {elbow_room} cm for your hands, both sides together."
    </p>
    <h3>"Reaching the soil"</h3>
    <p>
      "Soil counts if it's in your height range, and within the half oval ahead of your seat from "
      "somewhere that the chair can go. You can't reach through a wall, furniture or a bed that's too high. "
      "A bed also blocks your arm from any soil that's more than {deepest_drop} cm lower than it, though "
      "you may still reach that soil from another side."
    </p>
    <p class="alert">
      "This is a sketch. It doesn't know about slopes, doorsteps or just how your chair steers, so "
      "chalk a tight layout on the ground and try it before you build."
    </p>
    <details>
      <summary>"Keyboard shortcuts"</summary>
      <shortcuts.Sheet commands={commands.all}/>
    </details>
    <footer><button class="primary" on.click={on.close()}>"Close"</button></footer>
  </dialog.Dialog>
}
