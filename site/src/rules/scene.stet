// All that's on the table at one moment, secrets included.
import ./assistance { Assistance }
import ./carton { Carton }
import ./chart { Chart }
import ./game { Game }
import ./grid { Cell, Direction, Edge }
import ./order { Order }
import ./progress { Progress }

pub data Scene { order: Order, game: Game, notes: Progress, help: Assistance, ringed: Cell? }

// The part that the lid shows, which is all that a plan may use.
pub fn Scene.chart(self) -> Chart {
  claim result.carton.grid == @game.parcel.carton.grid
  claim result.carton.hole == @game.parcel.carton.hole
  claim every edge: Edge {
    result.carton.partitions.has(edge)
      == (@notes.penciled.has(edge) or (@help == :walls_too and @notes.findings.bumped.has(edge)))
  }

  claim result.ringed == @ringed
  claim if @help == :scales_only { result.marked is none } else { result.marked == @game.battery }

  real = @game.parcel.carton
  partitions = if @help == :walls_too {
    @notes.penciled.union(@notes.findings.bumped)
  } else {
    @notes.penciled
  }

  Chart {
    carton: Carton { grid: real.grid, partitions, hole: real.hole },
    ringed: @ringed,
    marked: if @help.marks_battery { @game.battery } else { none },
  }
}

// Two scenes that look alike may have any partitions, and with "Nothing", any batteries.
pub spec fn Scene.looks_like(self, other: Scene) -> Bool {
  @game.parcel.carton.grid == other.game.parcel.carton.grid
    and @game.parcel.carton.hole == other.game.parcel.carton.hole
    and @help == other.help
    and @ringed == other.ringed
    and identical(@notes.penciled, other.notes.penciled)
    and (@help == :scales_only or @game.battery == other.game.battery)
    and (@help != :walls_too or identical(@notes.findings.bumped, other.notes.findings.bumped))
}

pub proof fn a_plan_gives_nothing_away(one: Scene, other: Scene, steps: [Direction]) {
  require one.looks_like(other)
  claim identical(one.chart(), other.chart())
  claim one.chart().ghost(steps) == other.chart().ghost(steps)
}
