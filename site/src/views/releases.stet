// Lists all that's in a feed, with how each release was read.
import fields
import time
import extra/data_table { DataTable }
import ../rules/feed { Entry }
import ./words

data Row { id: Text, date: time.Date, title: Text, minutes: Int, kind: Text, reason: Text }
Row is fields.Fields

fn rows_for(entries: [Entry]) -> List<Row> {
  List.filled_by(entries.size, at => {
    Entry { release, reading } = entries[at]
    Row {
      id: "{at}",
      date: time.Date.from_day_number(release.day),
      title: release.title,
      minutes: release.minutes,
      kind: match reading.kind {
        :episode => "New episode"
        :trailer => "Trailer"
        :rerun => "Rerun"
      },
      reason: reading.reason,
    }
  })
}

pub view Releases(entries: [Entry]) {
  var query = data_table.Query { page_size: 10 }
  live columns = [
    data_table.column("title", "Title", cell_class: "wrap"),
    data_table.column("date", "Date"),
    data_table.column("minutes", "Minutes"),
    data_table.column("kind", "Read as", filter: true, also_shows: ["reason"]),
  ]
  live rows = rows_for(entries).reversed()
  live table = data_table.table(
    @rows,
    row => row.id,
    @columns,
    @query,
    default_sort: "-date",
    on.query: @query = value,
  )

  <section class="panel releases">
    <h2>"Everything in the feed"</h2>
    <DataTable table={@table} label="Releases">
      view cell(row, field) {
        match field {
          "date" => "{words.date(row.date.day_number())}"
          "kind" if not row.reason.is_empty() => {
            <b>{row.kind}</b>
            <span class="muted">" · {row.reason}"</span>
          }
          else => "{@table.cell_text(row, field)}"
        }
      }
    </DataTable>
  </section>
}
