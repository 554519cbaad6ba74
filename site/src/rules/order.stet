// An order names a parcel. The same order always brings the same layout, so it can go in a link.
import time { Date }
import ./grid { Grid, Span }

// `par` and `partitions` are what the packer aims for.
pub table BoxSize | title: Str | columns: Span | rows: Span | par: Int | partitions: Int {
  large           | "Large"    | 5             | 4          | 5        | 7
  huge            | "Huge"     | 7             | 5          | 7        | 14
  enormous        | "Enormous" | 9             | 6          | 10       | 24
  absurd          | "Absurd"   | 12            | 8          | 13       | 42
}

pub type OrderNumber = Int where 1 <= it <= 99_999_999

pub data Order { size: BoxSize, number: OrderNumber }

pub fn BoxSize.grid(self) -> Grid { Grid { columns: @columns, rows: @rows } }

pub fn BoxSize.bigger(self) -> BoxSize? { BoxSize.all.get(Int(self) + 1) }

// Everyone gets the same parcel on the same date. Its number spells that date.
pub fn Order.of_the_day(date: Date) -> Order {
  Order {
    size: :enormous,
    number: date.year.floor_mod(10_000) * 10_000 + date.month * 100 + date.day,
  }
}

pub fn Order.title(self) -> Text { "{@size.title} No. {@number}" }

pub fn Order.code(self) -> Text { "{@size.name}-{@number}" }

pub fn Order.from_code(code: Str) -> Order? {
  (size, some(number)) = code.cut('-') else return none
  Order { size: try BoxSize.from_name(size), number: try OrderNumber.of(try number.to_int()) }
}

test "an order is read back from its code" (order: Order) {
  expect Order.from_code(order.code()) == order
}

expect Order.from_code(each("", "huge", "huge-", "huge-0", "tiny-1", "huge-100000000")) is none
expect Order.of_the_day(Date { year: 2027, month: 1, day: 8 }).code() == "enormous-20270108"
