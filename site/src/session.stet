// The parcel that's on the scales, and all that the player can do to it.
import storage
import widgets/dialog
import ./rules/stroke { Stroke }
import ./rules/progress { Progress }
import ./settings
import ./rules/scales
import ./rules/game { Game }
import ./rules/grid { Cell, Direction }
import ./rules/order { Order }
import ./rules/packer

pub var order = Order { size: :large, number: 1 }

live saved = storage.records<Progress>("parcels")
pub live notes = @saved.all.get(@order.code()) else Progress {}

pub live parcel = packer.pack(@order)
pub live game = Game.replay(@parcel, @notes.tilts)
pub live readings = @game.readings()

// Where the scales put the battery, unless the player would rather work that out.
pub live marked_cell = if settings.help.marks_battery {
  scales.locate(@parcel.carton.grid, @readings)
} else {
  none
}

// A cell that the player has ringed in pencil, to keep their place.
pub var ringed: Cell? = none

// The way that the carton is tipped just now. This is only for show.
pub var leaning: Direction? = none

pub fn tilt(direction: Direction) {
  if @game.is_won() { return }
  change(it => _ = it.tilt(@parcel, direction))
  lean(direction)
}

pub fn start_over() { change(it => it.start_over()) }

pub action ask_to_cut_open() {
  skip if running

  asked_about = @order
  is_sure = await dialog.confirm(
    "Cut the box open?",
    detail: "You'll see the partitions and the shortest route, but you can't set a record on this parcel afterward.",
    accept: "Cut the tape",
    decline: "Keep it sealed",
  )
  if is_sure and @order == asked_about { change(it => it.is_open = true) }
}

pub fn draw(line: Stroke) {
  if @notes.is_open { return }
  if line.tapped_cell(@parcel.carton.grid) is some(cell) {
    @ringed = if @ringed == cell { none } else { cell }
  } else {
    change(it => it.pencil(line.edges(@parcel.carton.grid)))
  }
}

fn change(make_change: fn(edit Progress)) {
  // Saving now would replace a game that's still being read.
  if @saved.is_loading { return }
  var changed = @notes
  make_change(edit changed)
  if changed != @notes { @saved.set(@order.code(), changed) }
}

action lean(direction: Direction) {
  restart if running

  @leaning = direction
  await sleep(420ms)
  @leaning = none
}
