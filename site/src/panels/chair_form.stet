// Where she enters her chair's measurements and her reach.
import widgets/range_slider { Range }
import widgets/toasts
import ../drawing/wheelchair { Diagram }
import ../rules/chair { Chair, HeightRange }
import ../rules/measures { Measure, Refusal }
import ../rules/plan { tallest_bed }
import ../state/design

table hint(measure: Measure) -> Str {
  :width         => "Across the wheels, with the hand rims"
  :length        => "From the back of the wheels to your toes"
  :turning_space => "Across the circle that you turn around in"
  :front_reach   => "How far past your toes you can work"
  :side_reach    => "How far past a wheel you can work"
}

fn notice(measure: Measure, refusal: Refusal) -> Text {
  match refusal {
    :unreadable => "Type a number, such as 66.5 or 26 in."
    :outside_limits => "{measure.label} can be from {measure.least} to {measure.most} cm."
  }
}

fn enter(measure: Measure, typed: Str) {
  design.change_chair(mine => measure.enter(edit mine, typed)) catch refusal {
    toasts.show(notice(measure, refusal), kind: :warning)
  }
}

pub view ChairForm() {
  live mine = design.wheelchair

  <aside class="panel chair-form" aria-labelledby="chair-heading">
    <h2 id="chair-heading">"Your chair and reach"</h2>
    <Diagram measured={@mine}/>
    for measure in Measure.all {
      <MeasureField measure={measure} centimeters={measure.of(@mine)}/>
      if measure == :turning_space and @mine.turning_circle() > @mine.turning_space {
        <small class="warning" id="turning-note">
          "A chair this size needs {@mine.turning_circle()} cm, so the plan uses that."
        </small>
      }
    }
    <HeightsField saved={@mine.heights}/>
    <div class="surfaces">
      <label>
        <input
          type="checkbox"
          role="switch"
          checked={@mine.crosses_gravel}
          on.change={design.change_chair(it => it.crosses_gravel = checked)}
        />
        "I can cross gravel"
      </label>
      <label>
        <input
          type="checkbox"
          role="switch"
          checked={@mine.crosses_lawn}
          on.change={design.change_chair(it => it.crosses_lawn = checked)}
        />
        "I can cross lawn"
      </label>
    </div>
  </aside>
}

view MeasureField(measure: Measure, centimeters: Int) {
  <div class="measure">
    // The label's tip is for the pointer, and the field's is for the keyboard's focus.
    <label data-tip={hint(measure)}>
      <span>{measure.label}</span>
      // A phone's number pad has no letters for a unit, so this takes the whole keyboard.
      <input
        autocapitalize="off"
        autocorrect="off"
        spellcheck="false"
        enterkeyhint="done"
        data-tip={hint(measure)}
        aria-description="{hint(measure)}, in centimeters unless you add mm or in"
        value="{centimeters}"
        on.change={enter(measure, value)}
      />
    </label>
    <span aria-hidden="true">"cm"</span>
    <input
      type="range"
      aria-label="{measure.label} slider"
      min={measure.least}
      max={measure.most}
      value={centimeters}
      on.input={enter(measure, "{value}")}
    />
  </div>
}

view HeightsField(saved: HeightRange) {
  var range = Range { low: saved.lowest, high: saved.highest }

  // The slider needs a var of its own, which has to follow a file that's opened, or another tab.
  task follow_saved {
    restart on saved

    @range = Range { low: saved.lowest, high: saved.highest }
  }

  fn save() {
    heights = HeightRange { lowest: @range.low, highest: @range.high }
    design.change_chair(it => it.heights = heights)
  }

  <div class="heights">
    <p>
      <span>"Soil height"</span><span id="heights">"{saved.lowest} to {saved.highest} cm"</span>
    </p>
    <range_slider.Slider
      aria-label="Soil height that you can work at"
      low_label="Lowest soil"
      high_label="Highest soil"
      min={0}
      max={tallest_bed}
      step={5}
      value={edit @range}
      on.input={save()}
    />
  </div>
}
