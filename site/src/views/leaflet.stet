import icons { Icon }
import widgets/dialog
import ../planner

// A dialog with a heading and a button to close it.
pub view Leaflet(title: Str, children: view(), on.close) {
  task interrupt_run { planner.stop() }

  <dialog.Dialog class="leaflet" aria-label={title} on.close={on.close()}>
    <header class="row">
      <h2>{title}</h2>
      <button class="ghost icon end" aria-label="Close" on.click={on.close()}>
        <Icon name={icons.x}/>
      </button>
    </header>
    children()
  </dialog.Dialog>
}
