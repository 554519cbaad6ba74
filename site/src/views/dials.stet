// The four scales, which stick out from under the carton's corners.
import ../rules/scales { Readings, battery_grams }

pub view Dials(readings: Readings) {
  <Dial corner="top-left" label="Top left" grams={readings.top_left}/>
  <Dial corner="top-right" label="Top right" grams={readings.top_right}/>
  <Dial corner="bottom-left" label="Bottom left" grams={readings.bottom_left}/>
  <Dial corner="bottom-right" label="Bottom right" grams={readings.bottom_right}/>
}

// Degrees clockwise from straight up.
fn angle(grams: Int) -> Int { (grams - battery_grams / 2) * 9 }

view Dial(corner: Literal, label: Str, grams: Int) {
  <div class="scale {corner}">
    <div class="plate"></div>
    <svg viewBox="-50 -50 100 100" role="img" aria-label="{label} scale: {grams} g">
      <circle class="face" r="47"/>
      for mark in 0..=battery_grams {
        <path
          class="tick"
          d="M0 -42v{if mark % 6 == 0 { 9 } else { 4 }}"
          transform="rotate({angle(mark)})"
        />
      }
      <text class="grams" y="33">"{grams}" <tspan>" g"</tspan></text>
      <path class="needle" d="M-2.5 4L0 -39L2.5 4z" style.rotate="{angle(grams)}deg"/>
      <circle class="hub" r="4.5"/>
    </svg>
  </div>
}
