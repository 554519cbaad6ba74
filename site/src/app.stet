import widgets/dialog
import widgets/toasts
import widgets/tooltips
import ./depot
import ./keyboard
import ./planner
import ./rules/progress { Progress }
import ./saves
import ./session
import ./sound
import ./views/masthead { Masthead }
import ./views/slip { Slip }
import ./views/stage { Stage }

// Only saves.stet makes a blank game, and no handler has a way of its own to cut a box open.
claim never uses Progress.new except [saves.progress_on]
claim never uses Progress.cut_open except [session.ask_to_cut_open]

// A box is never cut open unless the player has been asked, and has said yes.
claim before Progress.cut_open(_) { dialog.confirm returned true }

// A save is never discarded unless the player has said yes for that very parcel.
claim before saves.discard_save(discarded) { session.agrees_to_discard(discarded) returned true }

// Only these save a game, and each has the claim that the browser has handed over the saves.
claim never uses saves.save except [saves.change, saves.discard_save]

// Only a tilt plays a tone, and `tilt` has the claim that Sound is on.
claim never uses sound.play except [session.tilt]

// The box is tilted only by hand, or as a plan allows.
claim never uses Progress.tilt except [planner.steer, planner.tilt_next]

view Page() {
  <div class="page light" on.keydown={keyboard.press(event)}>
    <Masthead/>
    if depot.is_link_broken {
      <p class="alert warning">"The parcel in that link got lost in the mail. Here's another."</p>
    }
    if saves.state.needs_warning() {
      <p class="alert warning" role="alert">
        "This parcel's saved game couldn't be read, so it's been left alone. "
        "You can still play, but this game won't be saved."
        if saves.state.offers_discard {
          <button class="small" on.click={session.ask_to_discard_save()}>
            "Discard the old save"
          </button>
        }
      </p>
    }
    <main><Stage/><Slip/></main>
    <dialog.ConfirmDialog/>
    <toasts.ToastList/>
    <tooltips.Tooltips/>
  </div>
}
