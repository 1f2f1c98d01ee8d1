// Where she enters her chair's measurements and her reach.
import widgets/range_slider { Range }
import ../drawing/wheelchair { Diagram }
import ../rules/chair { Chair, HeightRange }
import ../rules/measures { Measure }
import ../rules/plan { tallest_bed }
import ../state/design
import ../state/typing

table hint(measure: Measure) -> Str {
  :width         => "Across the wheels, with the hand rims"
  :length        => "From the back of the wheels to your toes"
  :turning_space => "Across the circle that you turn around in"
  :front_reach   => "How far past your toes you can work"
  :side_reach    => "How far past a wheel you can work"
  :lowest_soil   => "The lowest that you can work, above the ground"
  :highest_soil  => "The highest that you can work, above the ground"
}

pub view ChairForm() {
  live mine = design.wheelchair

  <aside class="panel chair-form" aria-labelledby="chair-heading">
    <h2 id="chair-heading">"Your chair and reach"</h2>
    <Diagram measured={@mine}/>
    for measure in Measure.all {
      if measure is :lowest_soil | :highest_soil { continue }
      <FieldAndSlider measure={measure} centimeters={measure.of(@mine)}/>
      if measure == :turning_space and @mine.turning_circle() > @mine.turning_space {
        <small class="warning" id="turning-note">
          "A chair this size needs {@mine.turning_circle()} cm, so the plan uses that."
        </small>
      }
    }
    <HeightsField saved={@mine.heights}/>
    <div class="surfaces">
      <label>
        <input
          type="checkbox"
          role="switch"
          checked={@mine.crosses_gravel}
          on.change={design.change_chair(it => it.crosses_gravel = checked)}
        />
        "I can cross gravel"
      </label>
      <label>
        <input
          type="checkbox"
          role="switch"
          checked={@mine.crosses_lawn}
          on.change={design.change_chair(it => it.crosses_lawn = checked)}
        />
        "I can cross lawn"
      </label>
    </div>
  </aside>
}

view Field(measure: Measure, centimeters: Int) {
  // The label's tip is for the pointer, and the field's is for the keyboard's focus.
  <label data-tip={hint(measure)}>
    <span>{measure.label}</span>
    // A phone's number pad has no letters for a unit, so this takes the whole keyboard.
    <input
      autocapitalize="off"
      autocorrect="off"
      spellcheck="false"
      enterkeyhint="done"
      data-tip={hint(measure)}
      aria-description="{hint(measure)}, in centimeters unless you add mm or in"
      value={typing.typed_in(measure) else "{centimeters}"}
      on.input={typing.change(measure, value)}
      on.keydown={if event.key == "Enter" { typing.hear(:enter_key) }}
      on.blur={typing.hear(:field_left)}
    />
  </label>
  <span aria-hidden="true">"cm"</span>
}

view FieldAndSlider(measure: Measure, centimeters: Int) {
  <div class="measure">
    <Field measure={measure} centimeters={centimeters}/>
    <input
      type="range"
      aria-label="{measure.label} slider"
      min={measure.least}
      max={measure.most}
      value={centimeters}
      on.input={typing.set_by_slider(measure, value)}
    />
  </div>
}

fn handles_at(heights: HeightRange) -> Range {
  Range { low: heights.lowest, high: heights.highest }
}

view HeightsField(saved: HeightRange) {
  var range = handles_at(saved)

  // The slider needs a var of its own, which has to follow the fields, a file or another tab.
  task follow_saved {
    restart on saved

    @range = handles_at(saved)
  }

  // Only the handle that moved is saved, since another tab may have changed the other height
  // unheard. That can also get the move refused, and then the handle goes back.
  fn save() {
    (before, moved) = (design.wheelchair.heights, @range)
    if moved.low != before.lowest { typing.set_by_slider(:lowest_soil, moved.low) }
    if moved.high != before.highest { typing.set_by_slider(:highest_soil, moved.high) }
    @range = handles_at(design.wheelchair.heights)
  }

  <div class="heights">
    <p>
      <span>"Soil height"</span><span id="heights">"{saved.lowest} to {saved.highest} cm"</span>
    </p>
    <div class="measure"><Field measure={:lowest_soil} centimeters={saved.lowest}/></div>
    <div class="measure"><Field measure={:highest_soil} centimeters={saved.highest}/></div>
    <range_slider.Slider
      aria-label="Soil height that you can work at"
      low_label="Lowest soil slider"
      high_label="Highest soil slider"
      min={0}
      max={tallest_bed}
      value={edit @range}
      on.input={save()}
    />
  </div>
}
