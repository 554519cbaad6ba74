import widgets/shortcuts
import ../keyboard
import ../rules/scales { battery_grams }

pub view Instructions() {
  <p>
    "You ordered one battery. It's loose somewhere in this box, among the cardboard partitions."
  </p>
  <ol>
    <li>
      <b>"Tilt. "</b>
      "The battery slides until it hits something. Every tilt counts, even if nothing moves."
    </li>
    <li>
      <b>"Weigh. "</b>
      "The four scales share the battery's {battery_grams} g. Add the two on the right, and find "
      "that number along the bottom of the lid: that's its column. Add the two at the bottom, and "
      "look down the right side for its row."
    </li>
    <li>
      <b>"Pencil. "</b>
      "If it stopped short, it hit a partition. Tap a grid line or drag along it to draw a wall, "
      "and do it again to rub it out. Tap the middle of a cell to ring it and keep your place."
    </li>
    <li>
      <b>"Fish it out. "</b>
      "It has to stop under the hand hole, since sliding past won't do. It can never be trapped."
    </li>
    <li>
      <b>"Make par. "</b>
      "That's the fewest tilts possible, and earns three stars. Up to twice as many earns two. "
      "Starting over puts the battery back and keeps your map, so explore as much as you like."
    </li>
  </ol>
  <details>
    <summary>"Keys"</summary>
    <p>"A wall goes beside your ring if there is one, or else beside the marked battery."</p>
    <shortcuts.Sheet commands={keyboard.commands}/>
  </details>
}
