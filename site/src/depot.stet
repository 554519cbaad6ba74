// Which parcel is on the scales.
import router
import storage
import ./rules/order { Order }

const first_order = Order { size: :large, number: 1 }

live last_played = storage.slot("last-played", "")

// This is read only once, so that play in another tab doesn't swap the parcel in this one.
var resumed = Order.from_code(@last_played.value) else first_order

live linked = Order.from_code(router.query("parcel") else @resumed.code())

pub live is_link_broken = @linked is none
pub live current = @linked else @resumed

pub fn link(to: Order) -> Href { "?parcel={to.code()}" }

// The page next opens at this parcel, unless a link names another.
pub fn remember_current() { @last_played.set(@current.code()) }
