import icons { Icon }
import locale
import router
import ../depot
import ../rules/order { BoxSize, Order }

pub view Masthead() {
  <header>
    <h1><small>"One battery,"</small>" enormous box"</h1>
    <nav aria-label="Box sizes">
      for size in BoxSize.all {
        <a
          href={depot.link(depot.first_unfinished(size))}
          aria-current={if size == depot.current.size { "true" }}
        >
          {size.title}
        </a>
      }
    </nav>
    <div class="extras">
      <button
        class="plain"
        aria-label="Today's parcel"
        data-tip="Today's parcel"
        on.click={order_todays()}
      >
        <Icon name={icons.calendar_days}/>
      </button>
    </div>
  </header>
}

fn order_todays() {
  today = locale.local_date(Clock.now()) else return
  router.push(depot.link(Order.of_the_day(today)))
}
