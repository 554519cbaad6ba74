// The part of the slip on which a route is planned.
import ../planner
import ../rules/grid { Direction }
import ../session

pub view Planning() {
  <div class="planning" role="group" aria-label="Planning">
    <div class="plan-tools">
      <button aria-pressed={planner.is_on} on.click={planner.toggle()}>"Plan a route"</button>
      if planner.planned is some(planned) {
        <button
          aria-disabled={planned.steps.is_empty() or planner.is_running}
          on.click={planner.take_back()}
        >
          "Take back"
        </button>
        <button
          class="primary"
          aria-disabled={not planner.can_run}
          on.click={planner.run_or_stop()}
        >
          if planner.is_running { "Stop" } else { "Tilt for real" }
        </button>
      }
    </div>
    if planner.planned is some(planned) {
      <p class="plan-note" role="status">{planned.describe(session.scene)}</p>
      if session.chart.is_ring_astray() {
        <p class="astray">"It can't be run until the battery is in the ring."</p>
      }
      if not planned.steps.is_empty() { <Steps steps={planned.steps}/> }
    }
  </div>
}

view Steps(steps: [Direction]) {
  <ol class="steps" aria-label="Planned steps">
    for index, direction in steps key index {
      stop = planner.ghost?.moves.get(index)?.to
      <li class.ignored={stop is none}>
        <small>"{index + 1} "</small>
        <span role="img" aria-label={direction.name}>"{direction.arrow} "</span>
        if stop is some(cell) { <b>{cell.name()}</b> }
      </li>
    }
  </ol>
}
