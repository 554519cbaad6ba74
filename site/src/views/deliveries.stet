// A table of every parcel that the player has begun.
import fields
import extra/data_table
import ../rules/order { Order }
import ../rules/progress { Progress }
import ../saves
import ./outcome { Stars }

pub data Delivery {
  code: Text,
  title: Text,
  status: Text,
  best: Int?,
  par: Int?,
  in_all: Int?,
  stars: Int,
}

pub Delivery is fields.Fields

fn delivery(ordered: Order, notes: Progress) -> Delivery {
  Delivery {
    code: ordered.code(),
    title: ordered.title(),
    status: status(notes),
    best: notes.best?.tilts,
    par: notes.best?.par,
    in_all: notes.in_all,
    stars: notes.best?.stars() else 0,
  }
}

fn status(notes: Progress) -> Text {
  if notes.best is not none {
    "Battery out"
  } else if notes.is_open {
    "Cut open"
  } else {
    "Still rattling"
  }
}

pub view Deliveries(on.choose) {
  live rows = saves.begun.map(ordered => delivery(ordered, saves.progress_on(ordered)))
  live columns = [
    data_table.column("title", "Parcel", cell_class: "wrap"),
    data_table.column("status", "Status", cell_class: "wrap"),
    data_table.column("best", "Best", numeric: true),
    data_table.column("par", "Par", numeric: true),
    data_table.column("in_all", "In all", numeric: true),
    data_table.column("stars", "Stars"),
  ]
  live table = data_table.table(@rows, row => row.code, @columns)

  <data_table.Table
    table={@table}
    label="Parcels"
    empty="Nothing yet. Give the box a tilt."
    cards={false}
  >
    view cell(row, field) {
      match field {
        "title" => <a href="?parcel={row.code}" on.click={on.choose()}>{row.title}</a>
        "in_all" if row.in_all is none => "–"
        "stars" => <Stars count={row.stars}/>
        else => "{@table.cell_text(row, field)}"
      }
    }
  </data_table.Table>
  if @table.page_count > 1 { <data_table.Footer table={@table}/> }
}
