// The page's title, and the buttons that act on the whole plan.
import icons { Icon }
import ../state/design
import ../state/painting

pub view Masthead() {
  <header class="masthead">
    <Icon name={icons.sprout}/>
    <hgroup>
      <h1>"Patio Within Reach"</h1>
      <p>"See where your wheelchair can go, and which soil you can reach."</p>
    </hgroup>
    <div class="actions">
      <button
        class="ghost icon"
        aria-label="Undo"
        data-tip="Undo"
        disabled={not design.can_undo}
        on.click={painting.undo()}
      >
        <Icon name={icons.undo_2}/>
      </button>
      <button
        class="ghost icon"
        aria-label="Redo"
        data-tip="Redo"
        disabled={not design.can_redo}
        on.click={painting.redo()}
      >
        <Icon name={icons.redo_2}/>
      </button>
    </div>
  </header>
}
