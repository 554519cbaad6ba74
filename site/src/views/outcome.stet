// What the slip shows once the battery is out, or the box is open.
import icons { Icon }
import ../depot
import ../rules/progress { Record }
import ../saves
import ../session

pub view Outcome() {
  live record = Record { tilts: session.game.tilts.size, par: session.parcel.par() }

  <div class="outcome">
    if not session.notes.is_open {
      <Stars count={@record.stars()}/>
      <p class="verdict">
        "Out in {@record.tilts} tilts, but it can be done in {@record.par}."
        <br/>
        "Start over, and your map stays."
      </p>
    } else {
      if session.notes.best is some(best) {
        <Stars count={best.stars()}/>
        <p class="verdict">{final_verdict(best)}</p>
      }
      <Solution/>
    }
    <WhatNext/>
  </div>
}

view WhatNext() {
  <div class="what-next">
    <a class="button primary" href={depot.link(saves.first_unfinished(depot.current.size))}>
      "Next parcel"
    </a>
    if depot.current.size.bigger() is some(size) {
      <a class="button" href={depot.link(saves.first_unfinished(size))}>"Bigger box"</a>
    }
  </div>
}

view Solution() {
  live partitions = session.parcel.carton.partitions
  live found = session.notes.penciled.count(edge => @partitions.has(edge))
  live imagined = session.notes.penciled.size - @found

  <ol class="route" aria-label="A shortest route">
    for index, direction in session.parcel.shortest_route(session.parcel.start) key index {
      <li>{direction.arrow}</li>
    }
  </ol>
  if not session.notes.penciled.is_empty() {
    <p>
      "You penciled {@found} of the {@partitions.size} partitions"
      if @imagined > 0 { ", and imagined {@imagined} more." } else { "." }
    </p>
  }
}

fn final_verdict(best: Record) -> Text {
  if best.tilts == best.par {
    "You did it in {best.tilts} tilts. Nobody could do it in fewer."
  } else {
    "Your best with the lid on was {best.tilts} tilts."
  }
}

pub view Stars(count: Int) {
  <span class="stars" role="img" aria-label="{count} of 3 stars">
    for star in 1..=3 {
      <span class.earned={star <= count}><Icon name={icons.star}/></span>
    }
  </span>
}
