import icons { Icon }
import locale
import router
import ../depot
import ../rules/order { BoxSize, Order }
import ../saves
import ../settings
import ./deliveries { Deliveries }
import ./instructions { Instructions }
import ./leaflet { Leaflet }

pub view Masthead() {
  var shows_log = false
  var shows_help = false

  <header>
    <h1><small>"One battery,"</small>" enormous box"</h1>
    <nav aria-label="Box sizes">
      for size in BoxSize.all {
        <a
          href={depot.link(saves.first_unfinished(size))}
          aria-current={if size == depot.current.size { "true" }}
        >
          {size.title}
        </a>
      }
    </nav>
    <div class="extras">
      <Extra label="Today's parcel" on.click={order_todays()}>
        <Icon name={icons.calendar_days}/>
      </Extra>
      <Extra label="Delivery log" on.click={@shows_log = true}>
        <Icon name={icons.clipboard_list}/>
      </Extra>
      <Extra label="Sound" aria-pressed={settings.has_sound()} on.click={settings.toggle_sound()}>
        <Icon name={if settings.has_sound() { icons.volume_2 } else { icons.volume_x }}/>
      </Extra>
      <Extra label="How to play" on.click={@shows_help = true}>
        <Icon name={icons.circle_question_mark}/>
      </Extra>
    </div>
  </header>
  if @shows_log {
    <Leaflet title="Delivery log" on.close={@shows_log = false}>
      <Deliveries on.choose={@shows_log = false}/>
    </Leaflet>
  }
  if @shows_help {
    <Leaflet title="How to play" on.close={@shows_help = false}><Instructions/></Leaflet>
  }
}

view Extra(label: Str, children: view(), ...button) {
  <button class="plain" aria-label={label} data-tip={label} ...>children()</button>
}

fn order_todays() {
  today = locale.local_date(Clock.now()) else return
  router.push(depot.link(Order.of_the_day(today)))
}
