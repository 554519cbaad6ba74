// The four scales. They were zeroed under the empty carton, so they weigh only the battery.
import ./grid { Cell, Grid, Span }
import ./order { BoxSize }

pub const battery_grams = 24

pub type Grams = Int where 0 <= it <= battery_grams

pub type Readings {
  pub readonly top_left: Grams,
  pub readonly top_right: Grams,
  pub readonly bottom_left: Grams,
  pub readonly bottom_right: Grams,
}
  claim @top_left + @top_right + @bottom_left + @bottom_right == battery_grams

pub fn Readings.right_pair(self) -> Int { @top_right + @bottom_right }
pub fn Readings.bottom_pair(self) -> Int { @bottom_left + @bottom_right }

// The law of the lever: the far end of a beam bears a load in proportion to how far along it sits.
// Here the battery is in the middle of cell `index`, and the answer is to the nearest gram.
pub fn far_share(index: Int, span: Span) -> Grams {
  require 0 <= index < span
  spec exact_times_span = battery_grams * (2 * index + 1) / 2
  claim -span <= 2 * (result * span - exact_times_span) <= span

  (battery_grams * (2 * index + 1) + span) / (2 * span)
}

pub fn weigh(grid: Grid, battery: Cell) -> Readings {
  require grid.has(battery)
  claim result.right_pair() == far_share(battery.column, grid.columns)
  claim result.bottom_pair() == far_share(battery.row, grid.rows)

  // This holds for the game's sizes, but not for every grid. At 24 by 8, a dial can be 1.3 g out.
  claim every size: BoxSize {
    if grid == size.grid() { result.are_accurate(grid, battery) }
  }

  right = far_share(battery.column, grid.columns)
  bottom = far_share(battery.row, grid.rows)

  // Only one corner is rounded. The others take what's left, so that no gram is lost or gained.
  bottom_right = (right * bottom + battery_grams / 2) / battery_grams
  Readings {
    top_left: battery_grams - right - bottom + bottom_right,
    top_right: right - bottom_right,
    bottom_left: bottom - bottom_right,
    bottom_right,
  }
}

// Works out where the battery is from the readings alone, as a player would.
pub fn locate(grid: Grid, readings: Readings) -> Cell? {
  column = try index_bearing(readings.right_pair(), grid.columns)
  row = try index_bearing(readings.bottom_pair(), grid.rows)
  Cell { column, row }
}

fn index_bearing(grams: Int, span: Span) -> Int? {
  for index in 0..span {
    if far_share(index, span) == grams { return index }
  }

  none
}

pub proof fn the_scales_give_the_battery_away(grid: Grid, battery: Cell) {
  require grid.has(battery)
  claim locate(grid, weigh(grid, battery)) == battery
}

// Whether every dial is less than a gram from its true share. Lines through the middle of the
// battery cut the floor in four, and a corner's share goes by the area of the part across from it.
pub spec fn Readings.are_accurate(self, grid: Grid, battery: Cell) -> Bool {
  // The battery's distance from each side, in half cells.
  left = 2 * battery.column + 1
  right = 2 * grid.columns - left
  top = 2 * battery.row + 1
  bottom = 2 * grid.rows - top
  floor = 4 * grid.columns * grid.rows
  is_near_share(@top_left, right * bottom, floor)
    and is_near_share(@top_right, left * bottom, floor)
    and is_near_share(@bottom_left, right * top, floor)
    and is_near_share(@bottom_right, left * top, floor)
}

spec fn is_near_share(grams: Int, part: Int, whole: Int) -> Bool {
  (grams - 1) * whole < battery_grams * part < (grams + 1) * whole
}
