// The parcel that's on the scales, and all that the player can do to it.
import widgets/dialog
import widgets/toasts
import ./depot
import ./rules/commentary
import ./rules/game { Game }
import ./rules/grid { Cell, Direction }
import ./rules/mistakes
import ./rules/order { Order }
import ./rules/packer
import ./rules/rattle
import ./rules/scales
import ./rules/scene { Scene }
import ./rules/stroke { Stroke }
import ./saves
import ./settings
import ./sound

pub live notes = saves.progress_on(depot.current)
pub live parcel = packer.pack(depot.current)
pub live game = Game.replay(@parcel, @notes.tilts)
pub live readings = @game.readings()
pub live remark = commentary.describe(@game, settings.help, @notes.is_open)
pub live crossed_out = mistakes.crossed_out(@notes, @parcel.carton, settings.help)

// Where the scales put the battery, unless the player would rather work that out.
pub live marked_cell = if settings.help.marks_battery {
  scales.locate(@parcel.carton.grid, @readings)
} else {
  none
}

// A cell that the player has ringed in pencil, to keep their place.
pub var ringed: Cell? = none

pub live scene = Scene {
  order: depot.current,
  game: @game,
  notes: @notes,
  help: settings.help,
  ringed: @ringed,
}

// What the lid of the sealed box shows.
pub live chart = @scene.chart()

// The keys pencil around this cell.
live pencil_cell = @ringed else @marked_cell else Cell { column: 0, row: 0 }

// The way that the carton is tipped just now. This is only for show.
pub var leaning: Direction? = none

pub live is_asking = ask_to_cut_open.running or ask_to_discard_save.running

task forget_ring {
  restart on depot.current

  @ringed = none
}

task keep_quiet {
  run while not settings.has_sound()

  await sound.hush()
}

pub fn tilt(direction: Direction) {
  claim before sound.play(_) { last settings.has_sound returned true }

  if @game.is_won() { return }

  // A win at par opens the box, but only once the battery has stopped.
  was_open = @notes.is_open
  saves.save_tilt(@parcel, direction)
  lean(direction)
  if settings.has_sound() { make_noise(was_open) }

  // The marker has moved on, so it takes over from the ring.
  if @marked_cell is not none { @ringed = none }
}

pub fn start_over() { saves.save_start_over() }

pub action ask_to_cut_open() {
  skip if running

  is_sure = await dialog.confirm(
    "Cut the box open?",
    detail: "You'll see the partitions and the shortest route, but you can't set a record on this parcel afterward.",
    accept: "Cut the tape",
    decline: "Keep it sealed",
  )
  if is_sure { saves.save_cut_open() }
}

pub action ask_to_discard_save() {
  skip if running

  asked = depot.current
  if not await agrees_to_discard(asked) { return }
  if not saves.discard_save(asked) {
    toasts.show("That save has changed since you were asked, so it's been left alone.")
  }
}

fn agrees_to_discard(asked: Order) -> Bool {
  claim if result { dialog.confirm returned true }

  await dialog.confirm(
    "Discard the old save of {asked.title()}?",
    detail: "The game on the screen will be saved in its place. Any record or map in the old save will be lost.",
    accept: "Discard it",
    decline: "Keep it",
    is_destructive: true,
  )
}

pub fn draw(line: Stroke) {
  if line.tapped_cell(@parcel.carton.grid) is some(cell) {
    @ringed = if @ringed == cell { none } else { cell }
  } else {
    saves.save_pencil(line.edges(@parcel.carton.grid))
  }
}

pub fn pencil_beside(side: Direction) {
  edge = @pencil_cell.edge(side)
  if @parcel.carton.grid.is_inner(edge) { saves.save_pencil([edge]) }
}

pub fn rub_out_mistakes() { saves.save_rub_out(@parcel, settings.help) }

pub fn move_ring(direction: Direction) {
  next = @pencil_cell.neighbor(direction)
  @ringed = if @parcel.carton.grid.has(next) { next } else { @pencil_cell }
}

pub fn ring(cell: Cell) { @ringed = cell }
pub fn rub_out_ring() { @ringed = none }

fn make_noise(was_open: Bool) {
  if @game.last_move is some(move) { sound.slide(rattle.count(move, settings.help, was_open)) }
  if @game.is_won() { sound.fanfare() }
}

action lean(direction: Direction) {
  restart if running

  @leaning = direction
  await sleep(420ms)
  @leaning = none
}
