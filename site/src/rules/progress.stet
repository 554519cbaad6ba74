// All that's remembered about one parcel. The layout isn't here, since its order brings that again.
import json { Json }
import ./findings { Findings }
import ./game { Game, Move }
import ./grid { Direction, Edge, Grid }
import ./parcel { Parcel, follow, no_traps_and_no_shortcuts }

// The best that the player has done on a parcel.
pub data Record is Json { tilts: Size, par: Size }

// Other files can't write the fields, so the claims below cover every way to change one.
pub type Progress {
  pub readonly tilts: List<Direction> = [],
  pub readonly best: Record? = none,
  pub readonly penciled: Set<Edge> = Set(),
  pub readonly findings: Findings = Findings {},
  pub readonly is_open: Bool = false,
  // The tilts of the sealed box, over all tries. A save from before they were counted has none.
  pub readonly in_all: Size? = none,
}
  // A record is never lost or made worse, and only a tilt can set one.
  claim every pub method {
    if old @best is some(earlier) { @best is some(later) and later.tilts <= earlier.tilts }
  }
  claim every pub method except [tilt] { @best == old @best }
  // An open box stays open, and takes no more records or pencil marks.
  claim every pub method {
    if old @is_open {
      @is_open and @best == old @best and identical(@penciled, old @penciled)
    }
  }
  // Only the pencil changes the player's marks, and only a tilt changes the page's.
  claim every pub method except [pencil] { identical(@penciled, old @penciled) }
  claim every pub method except [tilt] { identical(@findings, old @findings) }
  // Only a tilt changes the total.
  claim every pub method except [tilt] { @in_all == old @in_all }

pub Progress is Json

pub fn Progress.new() -> Progress {
  claim result.tilts.is_empty() and result.best is none and not result.is_open
  claim result.penciled.is_empty()
    and result.findings.crossed.is_empty()
    and result.findings.bumped.is_empty()
  claim result.in_all == 0

  Progress { in_all: 0 }
}

pub fn Record.stars(self) -> Int {
  claim 1 <= result <= 3
  claim (result == 3) == (@tilts <= @par) and (result == 1) == (@tilts > 2 * @par)

  if @tilts <= @par { 3 } else if @tilts <= 2 * @par { 2 } else { 1 }
}

// A save that has been damaged or edited may have a mark off the lid, or a record below par.
pub fn Progress.is_plausible(self, grid: Grid) -> Bool {
  if @best is some(record) and record.tilts < record.par { return false }
  @penciled.all(edge => grid.is_inner(edge))
    and @findings.crossed.all(edge => grid.is_inner(edge))
    and @findings.bumped.all(edge => grid.is_inner(edge))
}

// Does nothing if the battery is already out.
pub fn Progress.tilt(edit self, parcel: Parcel, direction: Direction) {
  spec was_out = parcel.is_won_by(old @tilts)
  spec tried = old @tilts + [direction]
  claim if was_out { identical(self, old self) } else { @tilts == tried }

  // Each tilt of a sealed box adds one to the total, even if it opens the box. A total that's
  // unknown stays unknown.
  claim if old @in_all is some(earlier) and not was_out and not old @is_open {
    @in_all is some(later) and later == earlier + 1
  } else {
    @in_all == old @in_all
  }

  // A record is set just when this tilt ends the best try so far in a sealed box. It's that try's
  // length, and so is never below par.
  spec wins_sealed = not was_out and parcel.is_won_by(tried) and not old @is_open
  spec is_shortest = if old @best is some(earlier) { tried.size < earlier.tilts }
  claim if wins_sealed and is_shortest {
    @best is some(record) and record.tilts == @tilts.size and record.par == parcel.par()
  } else {
    @best == old @best
  }

  claim if @best != old @best { @best is some(record) and record.tilts >= record.par }

  // A tilt opens the box only by making par.
  claim @is_open == (old @is_open or (wins_sealed and is_shortest and @tilts.size == parcel.par()))

  // The page notes just what the battery met on this tilt.
  spec from = follow(parcel.carton, parcel.start, old @tilts)
  spec to = follow(parcel.carton, parcel.start, tried)
  claim if not was_out {
    @findings.add_just(Move { direction, from, to }, old @findings, parcel.carton.grid)
  }

  // The page never marks a wall that isn't there, or a track through one that is.
  claim if (old @findings).are_true_of(parcel.carton) { @findings.are_true_of(parcel.carton) }

  // A tilt never makes a game that the page would refuse to read back.
  claim if (old self).is_plausible(parcel.carton.grid) { @is_plausible(parcel.carton.grid) }

  var game = Game.replay(parcel, @tilts)
  move = game.tilt(direction) else return
  @tilts = game.tilts
  if not @is_open and @in_all is some(total) { @in_all = total + 1 }
  @findings.learn(parcel.carton.grid, move)
  if game.is_won() and not @is_open {
    proof no_traps_and_no_shortcuts(parcel, @tilts)
    @keep_if_best(Record { tilts: @tilts.size, par: parcel.par() })
  }
}

fn Progress.keep_if_best(edit self, record: Record) {
  if @best is some(best) and best.tilts <= record.tilts { return }
  @best = record

  // At par there's nothing left to beat, so the player gets to see inside.
  if record.tilts == record.par { @is_open = true }
}

// Puts the battery back where it was packed.
pub fn Progress.start_over(edit self) {
  claim identical(self, Progress { ..old self, tilts: [] })

  @tilts.clear()
}

pub fn Progress.cut_open(edit self) {
  claim identical(self, Progress { ..old self, is_open: true })

  @is_open = true
}

// Pencils in these walls, or rubs them out if they're all there already.
pub fn Progress.pencil(edit self, edges: [Edge]) {
  claim identical(self, Progress { ..old self, penciled: @penciled })
  claim if not @is_open {
    every edge: Edge {
      @penciled.has(edge)
        == if edges.has(edge) {
          any other in edges { not (old @penciled).has(other) }
        } else {
          (old @penciled).has(edge)
        }
    }
  }

  // The map is marked when the box is opened, so it can't be improved afterward.
  if @is_open { return }
  is_erasing = edges.all(edge => @penciled.has(edge))
  for edge in edges {
    if is_erasing { @penciled.swap_remove(edge) } else { @penciled.add(edge) }
  }
}

pub spec fn Progress.is_repenciled_from(self, earlier: Progress) -> Bool {
  identical(self, Progress { ..earlier, penciled: @penciled })
}

pub fn Progress.is_finished(self) -> Bool { @is_open or @best is not none }
