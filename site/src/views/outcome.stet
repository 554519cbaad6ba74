// What the slip shows once the battery is out.
import icons { Icon }
import ../rules/progress { Record }
import ../session

pub view Outcome() {
  live record = Record { tilts: session.game.tilts.size, par: session.parcel.par() }

  <div class="outcome">
    <Stars count={@record.stars()}/>
    <p class="verdict">{verdict(@record)}</p>
  </div>
}

fn verdict(record: Record) -> Text {
  if record.tilts == record.par {
    "Out in {record.tilts} tilts. Nobody could do it in fewer."
  } else {
    "Out in {record.tilts} tilts, but it can be done in {record.par}. Start over, and your map stays."
  }
}

pub view Stars(count: Int) {
  <span class="stars" role="img" aria-label="{count} of 3 stars">
    for star in 1..=3 {
      <span class.earned={star <= count}><Icon name={icons.star}/></span>
    }
  </span>
}
