// Every parcel, to search, filter and sort. The address keeps what was asked for.
import extra/data_table { DataTable, FilterOption, Query, column }
import ../../src/parcel_row { Stage }
import ../../src/register
import ./layout { Shell }
import ./marks { stage_label }
import ./parcel_cell { ParcelCell }

fn columns() -> List<data_table.Column> {
  stages = Stage.all.map(stage => FilterOption { value: stage.name, label: stage_label(stage) })
  [
    column("jeweler", "Jeweler and stones", cell_class: "wrap"),
    column("number", "Parcel"),
    column("rep", "Rep"),
    column("due", "Due"),
    column("stage", "Status", options: stages, cell_class: "card-top"),
    column("value", "Value"),
    column("bought", "Bought"),
  ]
}

view RegisterScreen(
  edit search: Text = "",
  edit filter: Text = "",
  edit sort: Text = "",
  edit page: Int = 1,
  edit page_size: Int = 25,
) at "/parcels" in Shell {
  live query = Query {
    search: @search,
    filter: @filter,
    sort: @sort,
    page: @page,
    page_size: @page_size,
  }

  live found = await Server.register.page(Query {
    search: @search,
    filter: @filter,
    sort: @sort,
    page: @page,
    page_size: @page_size,
  })

  live table = data_table.table(
    @found.rows,
    row => "{row.number}",
    columns(),
    @query,
    default_sort: "-number",
    server_total: @found.total,
    is_loading: @found.query != @query,
    on.query: (@search, @filter, @sort, @page, @page_size) = value.parts(),
  )

  <title>"Parcels"</title>
  <header>
    <hgroup><h1>"Parcels"</h1><p>"Search by jeweler, stones, rep or number"</p></hgroup>
  </header>
  <DataTable
    table={@table}
    label="Parcels"
    empty="Nothing has been lent yet. Lend a parcel from a jeweler's page."
    cell={ParcelCell}
  />
}
