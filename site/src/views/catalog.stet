// The scenes one by one, ranked by the clear ground that each shows inside the area.
import fields
import locale
import time { Date }
import extra/data_table { Query }
import ../desk
import ../entries { Entry }
import ./showing
import ./words

data Row {
  id: Int,
  name: Text,
  taken: Date,
  pixel_cm: Int,
  permission: Text,
  listed_percent: Int,
  cells: Int,
  status: Text,
}

Row is fields.Fields

fn row_of(entry: Entry) -> Row {
  listing = entry.listing
  Row {
    id: listing.id,
    name: listing.name,
    taken: listing.taken,
    pixel_cm: listing.pixel_cm,
    permission: listing.permission.label,
    listed_percent: entry.listed_percent,
    cells: entry.cells,
    status: match entry.verdict {
      :excluded(reason) => reason.label
      :usable(_) => if desk.in_use.has(listing.id) { "In use" } else { "Usable" }
    },
  }
}

pub view Catalog() {
  var shows_all = false
  var query = Query { page_size: 10 }

  // The table's own sort leaves ties in this order.
  live ranked = desk.ranked_ids.map(id => desk.listed[id])
  live rows = @ranked.filter(entry => @shows_all or entry.is_usable()).map(entry => row_of(entry))
  live columns = [
    data_table.column("name", "Scene"),
    data_table.column("taken", "Taken"),
    data_table.column("pixel_cm", "Pixel size", numeric: true),
    data_table.column("listed_percent", "Listed as clear", numeric: true),
    data_table.column("cells", "Clear in your area", numeric: true),
    data_table.column("permission", "Permission"),
    data_table.column("status", "Status"),
  ]
  live table = data_table.table(
    @rows,
    row => "{row.id}",
    @columns,
    @query,
    default_sort: "-cells",
    on.query: @query = value,
  )

  <section class="panel catalog" aria-labelledby="catalog-title">
    <header>
      <h2 id="catalog-title">"Scenes, ranked by the ground they show in your area"</h2>
      <label>
        <input type="checkbox" checked={edit @shows_all}/>"Include scenes that are filtered out"
      </label>
    </header>
    <data_table.Table table={@table} label="Scenes" empty="There are no usable scenes.">
      view cell(row, field) { <Cell row={row} field={field}/> }
    </data_table.Table>
    <data_table.Footer table={@table}/>
  </section>
}

view Cell(row: Row, field: Str) {
  entry = desk.listed[row.id]

  match field {
    "name" => <button
      class="link scene-line {words.tone(entry)}"
      on.click={showing.open_scene(row.id)}
    >
      {row.name}
    </button>
    "taken" => <span>{locale.date(row.taken)} <small>" {words.timing(entry.days)}"</small></span>
    "pixel_cm" => "{words.pixel(row.pixel_cm)}"
    "listed_percent" => "{row.listed_percent}%"
    "cells" => <span class="share {words.tone(entry)}">
      <i><i style.width="{row.cells * 100 / max(desk.survey.spots, 1)}%"></i></i>
      <b>{words.percent(row.cells, desk.survey.spots)}</b>
    </span>
    "permission" => "{row.permission}"
    else => <span
      class="badge"
      class.success={desk.in_use.has(row.id)}
      class.warning={not entry.is_usable()}
    >
      {row.status}
    </span>
  }
}
