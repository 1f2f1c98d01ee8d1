// The patio's size, and its door's width, place and way of opening.
import widgets/menus
import ../rules/plan { CellCount, Door, DoorCells, Opening, cell_size, fewest_cells, most_cells }
import ../state/design
import ../state/painting
import ../words

// Nothing changes until it's applied, so that a slider that overshoots doesn't crop the plan.
pub view SizeForm() {
  var columns: CellCount = design.layout.columns
  var rows: CellCount = design.layout.rows
  var door_cells: DoorCells = design.layout.door.cells
  var door_column: Size = design.layout.door.column
  var opening = design.layout.door.opening

  live furthest_column = @columns - @door_cells

  // A size that's out of date would crop what another tab has added.
  task catch_up { design.catch_up() }

  fn apply() {
    painting.abandon()
    design.resize(@columns, @rows, Door {
      column: @door_column,
      cells: @door_cells,
      opening: @opening,
    })

    menus.close_popover()
  }

  <form class="size-form" on.submit={apply()}>
    <Setting name="Along the house" shown={words.meters(@columns * cell_size)}>
      <input
        type="range"
        aria-label="Along the house"
        min={fewest_cells}
        max={most_cells}
        value={edit @columns}
      />
    </Setting>
    <Setting name="Out from the house" shown={words.meters(@rows * cell_size)}>
      <input
        type="range"
        aria-label="Out from the house"
        min={fewest_cells}
        max={most_cells}
        value={edit @rows}
      />
    </Setting>
    <Setting name="Door's clear width" shown="{@door_cells * cell_size} cm">
      <input
        type="range"
        aria-label="Door's clear width"
        min="6"
        max={fewest_cells}
        value={edit @door_cells}
      />
    </Setting>
    <Setting
      name="Door from the left"
      shown={words.meters(min(@door_column, @furthest_column) * cell_size)}
    >
      <input
        type="range"
        aria-label="Door from the left"
        min="0"
        max={@furthest_column}
        value={edit @door_column}
      />
    </Setting>
    <fieldset class="openings">
      <legend>"How the door opens"</legend>
      for choice in Opening.all {
        <label>
          <input
            type="radio"
            name="opening"
            checked={@opening == choice}
            on.change={@opening = choice}
          />
          {words.opening_name(choice)}
        </label>
      }
    </fieldset>
    if @columns < design.layout.columns or @rows < design.layout.rows {
      <small class="muted">"What's beyond the new edge is removed. Undo brings it back."</small>
    }
    <button class="primary">"Apply"</button>
  </form>
}

view Setting(name: Str, shown: Str, children: view()) {
  <div class="setting"><p><span>{name}</span><span>{shown}</span></p>children()</div>
}
