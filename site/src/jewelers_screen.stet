// The prospect book: every jeweler, in one table.
import icons { Icon }
import extra/data_table { DataTable }
import ../../src/jewelers
import ./jeweler_forms { NewJewelerDialog }
import ./layout { Shell }

view JewelersScreen() at "/" in Shell {
  live rows = await Server.jewelers.list()
  live columns = [
    data_table.column("details.name", "Jeweler"),
    data_table.column("details.city", "City", filter: true),
  ]
  live table = data_table.table(@rows, row => row.id, @columns, default_sort: "details.name")
  var is_adding = false

  <title>"Jewelers"</title>
  <header>
    <h1>"Jewelers"</h1>
    <button class="primary" on.click={@is_adding = true}>
      <Icon name={icons.plus}/>"Add a jeweler"
    </button>
  </header>
  <DataTable
    table={@table}
    label="Jewelers"
    empty="The book is empty. Add the first jeweler that you're courting."
  />
  if @is_adding { <NewJewelerDialog on.close={@is_adding = false}/> }
}
