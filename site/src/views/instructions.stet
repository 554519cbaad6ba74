import widgets/shortcuts
import ../keyboard
import ../rules/itinerary { max_steps }
import ../rules/scales { battery_grams }

pub view Instructions() {
  <p>
    "You ordered one battery. It's loose somewhere in this box, among the cardboard partitions."
  </p>
  <ol>
    <li>
      <b>"Tilt. "</b>
      "The battery slides until it hits something. Every tilt counts, even if nothing moves."
    </li>
    <li>
      <b>"Weigh. "</b>
      "The four scales share the battery's {battery_grams} g. Add the two on the right, and find "
      "that number along the bottom of the lid: that's its column. Add the two at the bottom, and "
      "look down the right side for its row."
    </li>
    <li>
      <b>"Pencil. "</b>
      "If it stopped short, it hit a partition. Tap a grid line or drag along it to draw a wall, "
      "and do it again to rub it out. Tap the middle of a cell to ring it and keep your place."
    </li>
    <li>
      <b>"Mend your map. "</b>
      "Once the battery has slid through one of your walls, on any try, that wall is crossed out and "
      "the slip says so. It still spoils your plans until you rub it out, by hand or with “Rub them "
      "out”. With “Nothing” marked, there are no crosses, since they'd show where the battery went."
    </li>
    <li>
      <b>"Fish it out. "</b>
      "It has to stop under the hand hole, since sliding past won't do. It can never be trapped."
    </li>
    <li>
      <b>"Make par. "</b>
      "That's the fewest tilts possible, and earns three stars. Up to twice as many earns two. "
      "Starting over puts the battery back and keeps your map. But “In all” counts every tilt of "
      "the sealed box, over all your tries."
    </li>
    <li>
      <b>"Plan a route. "</b>
      "While that's on, the arrows move a ghost battery, and cost no tilts. It starts at your ring, "
      "or else at the marked battery, and knows only the walls on the lid, right or wrong. A plan "
      "holds {max_steps} steps, and “Take back” removes the last."
    </li>
    <li>
      <b>"Tilt for real. "</b>
      "That runs your plan, until the battery stops somewhere that you didn't expect. If you stop "
      "it or change anything, the rest is dropped. With “Nothing” marked, each press makes one tilt "
      "and moves your ring as planned, and it's up to you to check the scales."
    </li>
  </ol>
  <details>
    <summary>"Keys"</summary>
    <p>"A wall goes beside your ring if there is one, or else beside the marked battery."</p>
    <shortcuts.Sheet commands={keyboard.commands}/>
  </details>
}
