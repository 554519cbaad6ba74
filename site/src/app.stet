import widgets/dialog
import ./views/slip { Slip }
import ./session
import ./views/stage { Stage }

view Page() {
  <div class="page light">
    <header><h1>"One battery, enormous box"</h1></header>
    <main><Stage/><Slip/></main>
    <dialog.ConfirmDialog/>
  </div>
}
