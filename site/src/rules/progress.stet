// All that's remembered about one parcel. The layout isn't here, since its order brings that again.
import json { Json }
import ./findings { Findings }
import ./game { Game }
import ./grid { Direction, Edge }
import ./parcel { Parcel }

// The best that the player has done on a parcel.
pub data Record is Json { tilts: Size, par: Size }

pub data Progress is Json {
  tilts: List<Direction> = [],
  best: Record? = none,
  penciled: Set<Edge> = Set(),
  findings: Findings = Findings {},
  is_open: Bool = false,
}

pub fn Record.stars(self) -> Int {
  if @tilts <= @par { 3 } else if @tilts <= 2 * @par { 2 } else { 1 }
}

// Does nothing if the battery is already out.
pub fn Progress.tilt(edit self, parcel: Parcel, direction: Direction) {
  // A record is never lost or made worse.
  claim if old @best is some(earlier) { @best is some(later) and later.tilts <= earlier.tilts }

  // Only a sealed box can set one.
  claim if old @is_open { @best == old @best }

  // The page never marks a wall that isn't there, or a track through one that is.
  claim if (old @findings).are_true_of(parcel.carton) { @findings.are_true_of(parcel.carton) }

  var game = Game.replay(parcel, @tilts)
  move = game.tilt(direction) else return
  @tilts = game.tilts
  @findings.learn(parcel.carton.grid, move)
  if game.is_won() and not @is_open {
    @keep_if_best(Record { tilts: @tilts.size, par: parcel.par() })
  }
}

fn Progress.keep_if_best(edit self, record: Record) {
  if @best is some(best) and best.tilts <= record.tilts { return }
  @best = record

  // At par there's nothing left to beat, so the player gets to see inside.
  if record.tilts == record.par { @is_open = true }
}

// Puts the battery back where it was packed.
pub fn Progress.start_over(edit self) { @tilts.clear() }

// Pencils in these walls, or rubs them out if they're all there already.
pub fn Progress.pencil(edit self, edges: [Edge]) {
  is_erasing = edges.all(edge => @penciled.has(edge))
  for edge in edges {
    if is_erasing { @penciled.swap_remove(edge) } else { @penciled.add(edge) }
  }
}

pub fn Progress.is_finished(self) -> Bool { @is_open or @best is not none }
