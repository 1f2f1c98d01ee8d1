// The page's title, and the buttons that act on the whole plan.
import icons { Icon }
import uploads
import widgets/menus
import ./help { Help }
import ./size_form { SizeForm }
import ../rules/examples { Example }
import ../state/design
import ../state/painting
import ../state/plan_file
import ../state/spread

pub view Masthead() {
  var shows_help = false

  <header class="masthead">
    <Icon name={icons.sprout}/>
    <hgroup>
      <h1>"Patio Within Reach"</h1>
      <p>"See where your wheelchair can go, and which soil you can reach."</p>
    </hgroup>
    <div class="actions">
      <button
        class="ghost icon"
        aria-label="Undo"
        data-tip="Undo"
        disabled={not design.can_undo}
        on.click={painting.undo()}
      >
        <Icon name={icons.undo_2}/>
      </button>
      <button
        class="ghost icon"
        aria-label="Redo"
        data-tip="Redo"
        disabled={not design.can_redo}
        on.click={painting.redo()}
      >
        <Icon name={icons.redo_2}/>
      </button>
      <PlanButtons/>
      <button class="ghost icon" aria-label="Print" data-tip="Print" on.click={Window.print()}>
        <Icon name={icons.printer}/>
      </button>
      <button
        class="ghost icon"
        aria-label="How it works"
        data-tip="How it works"
        on.click={@shows_help = true}
      >
        <Icon name={icons.circle_question_mark}/>
      </button>
    </div>
    if @shows_help { <Help on.close={@shows_help = false}/> }
  </header>
}

action start_from(example: Example) {
  skip if running

  if await painting.replace_plan(example.plan()) { spread.introduce() }
}

view PlanButtons() {
  <menus.Menu class="ghost">
    view label() {
      <Icon name={icons.layout_template}/><span class="caption">"Start from…"</span>
    }
    for example in Example.all {
      <menus.MenuItem on.click={start_from(example)}>{example.title}</menus.MenuItem>
    }
  </menus.Menu>
  <menus.Popover class="ghost" popup_label="The patio's size and door">
    view label() {
      <Icon name={icons.ruler}/><span class="caption">"Size and door"</span>
    }
    layout = design.layout
    <SizeForm key={(layout.columns, layout.rows, layout.door)}/>
  </menus.Popover>
  <uploads.FileButton
    class="ghost"
    accept=".json,application/json"
    multiple={false}
    on.files={for file in value { plan_file.open(file) }}
  >
    <Icon name={icons.folder_open}/><span class="caption">"Open"</span>
  </uploads.FileButton>
  <button class="ghost" on.click={plan_file.download()}>
    <Icon name={icons.download}/><span class="caption">"Save"</span>
  </button>
}
