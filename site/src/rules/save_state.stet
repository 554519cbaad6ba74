// The states that one parcel's save can be in, and what each allows.

// Play that isn't saved goes into a stand-in for the saved game, which lasts until a reload.
pub table SaveState | takes_play: Bool | is_saved: Bool | offers_discard: Bool {
  // The browser has been asked for the saves, so a saved game may be about to appear.
  awaited           | false            | false          | false
  // The browser refused the read, or is overdue with it. The save may well be a good one.
  unread            | true             | false          | false
  // It has been read, and can't be understood or can't be true.
  damaged           | true             | false          | true
  // Nothing is wrong with it now, but the player is still shown a stand-in from before.
  set_aside         | true             | false          | false
  // It's the game on the screen, or there's no save yet. If the device is full, saving is retried.
  in_use            | true             | true           | false
}

pub fn SaveState.needs_warning(self) -> Bool { @takes_play and not @is_saved }
