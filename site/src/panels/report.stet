// The totals, and the list of things to mend.
import icons { Icon }
import ../rules/survey { Survey }
import ../rules/turning { smallest_oval }
import ../rules/verdict { Tally }
import ../state/results
import ../words

pub view Report() {
  <aside class="report" aria-label="Results" aria-busy={not results.is_current}>
    if results.latest is some(found) {
      <Soil soil={found.soil}/>
      <Travel found={found}/>
    } else {
      <p class="panel muted">"Moving the chair out from the door…"</p>
    }
  </aside>
}

view Soil(soil: Tally) {
  <section class="panel">
    <h2>"Usable growing area"</h2>
    <p class="total" role="status">
      <strong id="usable">{words.area(soil.reachable)}</strong>
      if soil.whole() == 0 {
        <span>"Paint a bed to start growing."</span>
      } else {
        <span id="share">
          "{words.percent_reachable(soil)}% of {words.area(soil.whole())} of soil"
        </span>
      }
    </p>
    if soil.whole() > 0 {
      <ShareBar percent={words.percent_reachable(soil)}/>
      <dl class="figures" id="unreachable">
        <Figure name="Too far to reach" value={words.area(soil.too_far)}/>
        <Figure name="Too low" value={words.area(soil.too_low)}/>
        <Figure name="Too high" value={words.area(soil.too_high)}/>
      </dl>
    }
  </section>
}

pub view ShareBar(percent: Int) {
  <div class="share-bar" aria-hidden="true"><div style.width="{percent}%"></div></div>
}

view Figure(name: Str, value: Str) {
  <div><dt>{name}</dt><dd>{value}</dd></div>
}

view Travel(found: Survey) {
  live visited = found.verdicts.count(verdict => verdict.is_visited())

  <section class="panel">
    <h2>"Getting around"</h2>
    <dl class="figures" id="travel">
      <Figure name="Ground you can get to" value={words.area(@visited)}/>
      <Figure
        name="With room to turn"
        value={words.area(found.verdicts.count(verdict => verdict == :turning))}
      />
    </dl>
    <Alert found={found}/>
    if not results.findings.is_empty() {
      <Findings/>
    } else if found.way_out == :clear {
      <p class="all-clear"><Icon name={icons.circle_check}/>"No pinch points or dead ends."</p>
    }
  </section>
}

view Alert(found: Survey) {
  match found.way_out {
    :door_too_narrow => <p class="alert danger">
      "Your chair can't get out. It needs a door at least {found.chair.width} cm wide."
    </p>
    :door_blocked => <p class="alert danger">
      "The door can't open. Keep its swing clear of beds, furniture and walls."
    </p>
    :no_room => <p class="alert danger">
      "Your chair can't get all the way out. It needs more clear ground outside the door."
    </p>
    :clear => if found.turning_places.is_empty() {
      circle = found.chair.turning_circle()
      <p class="alert warning">
        "There's nowhere to turn on the spot. Clear a circle {circle} cm across. "
        "On this grid, that takes an oval of {smallest_oval(circle)} cm."
      </p>
    }
  }
}

view Findings() {
  <ol class="findings">
    for i, finding in results.findings key i {
      <li on.pointerenter={results.point_out(i)} on.pointerleave={results.point_out(none)}>
        <span class="pin pin-{finding.kind.name}">"{i + 1}"</span>
        <div><b>{finding.title}</b><small>{finding.detail}</small></div>
      </li>
    }
  </ol>
}
