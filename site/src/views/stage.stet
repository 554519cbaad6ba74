// The carton on the floor, with a button to tip it each way.
import icons { Icon }
import ../depot
import ../planner
import ../rules/grid { Direction }
import ../session
import ./dials { Dials }
import ./geometry { Geometry }
import ./ghost { GhostStops }
import ./lid { Lid }
import ./pencil { Pencil }

pub view Stage() {
  live geometry = Geometry { grid: session.parcel.carton.grid }

  <section class="stage" class.is-planning={planner.is_on} aria-label="The parcel">
    <div class="floor" style.--aspect={@geometry.width() / @geometry.height()}>
      <div class="rig">
        <Dials readings={session.readings}/>
        <Captions/>
        <div class="carton" key={depot.current.code()} data-leaning={session.leaning?.name}>
          <Lid geometry={@geometry}/>
          <Pencil geometry={@geometry}/>
          if planner.ghost is some(ghost) { <GhostStops geometry={@geometry} ghost={ghost}/> }
          <Front/>
        </div>
      </div>
      <div class="tilts">
        for direction in [Direction.left, :up, :down, :right] {
          <button
            class="plain tilt {direction.name}"
            aria-label="{if planner.is_on { "Plan a tilt" } else { "Tilt" }} {direction.name}"
            aria-disabled={session.game.is_won()}
            on.click={planner.steer(direction)}
          >
            <Icon name={icons.arrow_big_up}/>
          </button>
        }
      </div>
    </div>
  </section>
}

// On a phone the slip is out of sight below, so these repeat its news between the scales.
view Captions() {
  <div class="captions" aria-hidden="true">
    <p class="caption above">
      <b>{session.game.tilts.size.with_noun("tilt", "tilts")}</b>" par {session.parcel.par()}"
    </p>
    <p class="caption below">{session.remark}</p>
  </div>
}

view Front() {
  <div class="front" aria-hidden="true">
    <span class="symbols">
      <Icon name={icons.arrow_up_from_line}/>
      <Icon name={icons.wine}/>
    </span>
    <span class="caution">
      if planner.is_on { "Planning" } else { "Do not tilt" }
    </span>
    <span class="sticker"><b>{depot.current.title()}</b>"Contents: 1 × AA"</span>
  </div>
}
