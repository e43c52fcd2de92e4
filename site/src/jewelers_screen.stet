// The prospect book: every jeweler, in one table.
import icons { Icon }
import extra/data_table { DataTable, FilterOption, Query, column }
import ../../share/ladder { Ladder }
import ../../share/rupees { rupees }
import ../../src/jeweler_row { JewelerRow, Mark }
import ../../src/jewelers
import ../../src/limits
import ./jeweler_forms { NewJewelerDialog }
import ./layout { Shell }
import ./marks { MarkBadge, RungMark, mark_label }

fn columns(ladder: Ladder) -> List<data_table.Column> {
  marks = Mark.all.map(mark => FilterOption { value: mark.name, label: mark_label(mark) })
  rungs = List.filled_by(ladder.rungs.size, i => FilterOption {
    value: "{i + 1}",
    label: ladder.rungs[i].name,
  })

  [
    column("details.name", "Jeweler", cell_class: "wrap", also_shows: ["details.contact"]),
    column("details.city", "City", filter: true),
    column("mark", "Status", options: marks, cell_class: "card-top"),
    column("rung", "Rung", options: rungs),
    column("held", "Holding"),
    column("room", "Room"),
    column("bought", "Bought", cell_class: "wide-only"),
  ]
}

view JewelersScreen(
  edit search: Text = "",
  edit filter: Text = "",
  edit sort: Text = "",
  edit page: Int = 1,
  edit page_size: Int = 25,
) at "/jewelers" in Shell {
  live rows = await Server.jewelers.list()
  live ladder = await Server.limits.current()
  live query = Query {
    search: @search,
    filter: @filter,
    sort: @sort,
    page: @page,
    page_size: @page_size,
  }

  live table = data_table.table(
    @rows,
    row => row.id,
    columns(@ladder),
    @query,
    default_sort: "details.name",
    on.query: (@search, @filter, @sort, @page, @page_size) = value.parts(),
  )
  var is_adding = false

  <title>"Jewelers"</title>
  <header>
    <hgroup>
      <h1>"Jewelers"</h1><p>"{@rows.size.with_noun("jeweler", "jewelers")} in the book"</p>
    </hgroup>
    <button class="primary" on.click={@is_adding = true}>
      <Icon name={icons.plus}/>"Add a jeweler"
    </button>
  </header>
  <DataTable
    table={@table}
    label="Jewelers"
    empty="The book is empty. Add the first jeweler that you're courting."
    cell={Cell}
  />
  if @is_adding { <NewJewelerDialog on.close={@is_adding = false}/> }
}

view Cell(jeweler: JewelerRow, field: Text) {
  match field {
    "details.name" => <a class="row-link" href="/jewelers/{jeweler.id}">{jeweler.details.name}</a>
    "details.city" => "{jeweler.details.city}"
    "mark" => <MarkBadge mark={jeweler.mark}/>
    "rung" => <RungMark jeweler={jeweler}/>
    "held" => "{rupees(jeweler.held)}"
    "room" => "{rupees(jeweler.room)}"
    else => "{rupees(jeweler.bought)}"
  }
}
