// The parcel that's on the scales, and all that the player can do to it.
import ./settings
import ./rules/scales
import ./rules/game { Game }
import ./rules/grid { Direction }
import ./rules/order { Order }
import ./rules/packer

pub var order = Order { size: :large, number: 1 }
var tilts: List<Direction> = []

pub live parcel = packer.pack(@order)
pub live game = Game.replay(@parcel, @tilts)
pub live readings = @game.readings()

// Where the scales put the battery, unless the player would rather work that out.
pub live marked_cell = if settings.help.marks_battery {
  scales.locate(@parcel.carton.grid, @readings)
} else {
  none
}

// The way that the carton is tipped just now. This is only for show.
pub var leaning: Direction? = none

pub fn tilt(direction: Direction) {
  if @game.is_won() { return }
  @tilts.push(direction)
  lean(direction)
}

action lean(direction: Direction) {
  restart if running

  @leaning = direction
  await sleep(420ms)
  @leaning = none
}
