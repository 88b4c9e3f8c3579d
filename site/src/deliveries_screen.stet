// Where a clerk enters what has arrived, and looks up what came before.
import locale
import extra/data_table { column, DataTable, Query }
import ../../share/comics { Source }
import ../../src/catalog
import ../../src/deliveries { Logged }
import ./arrival_form { ArrivalForm }
import ./layout { Shop }

view DeliveriesScreen(
  series: Text = "",
  issue: Int? = none,
  source: Source = :shipment,
  edit search: Text = "",
  edit page: Int = 1,
  edit page_size: Int = 10,
) at "/deliveries" in Shop {
  live entries = await Server.catalog.list()
  live log = await Server.deliveries.log(log_query(@search, @page, @page_size))
  live query = log_query(@search, @page, @page_size)
  live table = data_table.table(
    @log.rows,
    row => row.id,
    log_columns(),
    @query,
    server_total: @log.total,
    is_loading: @log.query != @query,
    on.query: (@search, @page, @page_size) = (value.search, value.page, value.page_size),
  )

  <title>"Deliveries"</title>
  <h1>"Deliveries"</h1>
  if @entries.is_empty() {
    <div class="empty">
      <p>"Add a series to the catalog before you enter its issues."</p>
      <a class="button primary" href="/series">"Open the catalog"</a>
    </div>
  } else {
    // A screen stays when only its query string changes, and the form only reads its suggestions as
    // it starts. So this key restarts it for new ones, and the form's own key for a new visit.
    <ArrivalForm
      key={(series, issue, source)}
      entries={@entries}
      suggested={@entries.first_where(it => it.listing.id == series)}
      suggested_issue={issue}
      suggested_source={source}
    />
    <div class="panel stack">
      <h2>"Already entered"</h2>
      <DataTable table={@table} label="Past deliveries" empty="Nothing has come in yet.">
        view cell(row, field) {
          match field {
            "comic" => <a class="row-link" href="/deliveries/{row.id}">{row.comic}</a>
            "received_at" => "{locale.date_time(row.received_at)}"
            "source" => "{row.source.label}"
            else => "{@table.cell_text(row, field)}"
          }
        }
      </DataTable>
    </div>
  }
}

// An awaited call can only use the screen's parameters, so it can't share the table's `@query`.
fn log_query(search: Text, page: Int, page_size: Int) -> Query { Query { search, page, page_size } }

// The log always has the newest first.
fn log_columns() -> List<data_table.Column> {
  [
    column("comic", "Comic", sortable: false, cell_class: "wrap"),
    column("received_at", "Entered", sortable: false),
    column("source", "Came as", sortable: false),
    column("copies", "Received", sortable: false, numeric: true),
    column("pulled", "To folders", sortable: false, numeric: true),
    column("for_shelf", "To shelf", sortable: false, numeric: true),
  ]
}
