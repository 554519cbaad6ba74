// How much of the detective work the page does for the player.
import json { Json }

pub table Assistance | title: Str  | marks_battery: Bool {
  scales_only        | "Nothing"   | false
  battery            | "Battery"   | true
  walls_too          | "Walls too" | true
}

pub Assistance is Json
