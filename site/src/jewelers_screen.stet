// The prospect book: every jeweler, in one table.
import icons { Icon }
import extra/data_table { DataTable, FilterOption, column }
import ../../share/rupees { rupees }
import ../../src/jeweler_row { JewelerRow, Mark }
import ../../src/jewelers
import ./jeweler_forms { NewJewelerDialog }
import ./layout { Shell }
import ./marks { MarkBadge, RungMark, mark_label }

fn columns() -> List<data_table.Column> {
  marks = Mark.all.map(mark => FilterOption { value: mark.name, label: mark_label(mark) })
  [
    column("details.name", "Jeweler", cell_class: "wrap", also_shows: ["details.contact"]),
    column("details.city", "City", filter: true),
    column("mark", "Status", options: marks, cell_class: "card-top"),
    column("rung", "Rung"),
    column("held", "Holding"),
    column("room", "Room"),
    column("bought", "Bought"),
  ]
}

view JewelersScreen() at "/jewelers" in Shell {
  live rows = await Server.jewelers.list()
  live table = data_table.table(@rows, row => row.id, columns(), default_sort: "details.name")
  var is_adding = false

  <title>"Jewelers"</title>
  <header>
    <hgroup>
      <h1>"Jewelers"</h1><p>"{@rows.size.with_noun("jeweler", "jewelers")} in the book"</p>
    </hgroup>
    <button class="primary" on.click={@is_adding = true}>
      <Icon name={icons.plus}/>"Add a jeweler"
    </button>
  </header>
  <DataTable
    table={@table}
    label="Jewelers"
    empty="The book is empty. Add the first jeweler that you're courting."
    cell={Cell}
  />
  if @is_adding { <NewJewelerDialog on.close={@is_adding = false}/> }
}

view Cell(jeweler: JewelerRow, field: Text) {
  match field {
    "details.name" => <a class="row-link" href="/jewelers/{jeweler.id}">{jeweler.details.name}</a>
    "details.city" => "{jeweler.details.city}"
    "mark" => <MarkBadge mark={jeweler.mark}/>
    "rung" => <RungMark jeweler={jeweler}/>
    "held" => "{rupees(jeweler.held)}"
    "room" => "{rupees(jeweler.room)}"
    else => "{rupees(jeweler.bought)}"
  }
}
