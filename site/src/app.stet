import widgets/dialog
import widgets/toasts
import widgets/tooltips
import ./depot
import ./keyboard
import ./views/masthead { Masthead }
import ./views/slip { Slip }
import ./views/stage { Stage }

view Page() {
  <div class="page light" on.keydown={keyboard.press(event)}>
    <Masthead/>
    if depot.is_link_broken {
      <p class="alert warning">"The parcel in that link got lost in the mail. Here's another."</p>
    }
    <main><Stage/><Slip/></main>
    <dialog.ConfirmDialog/>
    <toasts.ToastList/>
    <tooltips.Tooltips/>
  </div>
}
