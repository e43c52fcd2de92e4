// The prospect book: every jeweler, in one table.
import icons { Icon }
import locale
import unicode
import extra/data_table { DataTable, FilterOption, Query, column }
import ../../share/ladder { Ladder }
import ../../share/rupees { rupees }
import ../../src/jeweler_row { JewelerRow, Mark }
import ../../src/jewelers
import ../../src/limits
import ./jeweler_forms { NewJewelerDialog }
import ./layout { Shell }
import ./marks { MarkBadge, RungMark, mark_label }

// The address keeps a city's key, so a choice stays ticked if its commonest spelling changes.
fn cities(rows: [JewelerRow]) -> List<FilterOption> {
  var spellings = Map<Text, Map<Text, Int>>()
  for row in rows {
    edit counts = spellings.get_or_insert(row.city_key, Map())
    counts.get_or_insert(unicode.trim(row.details.city), 0) += 1
  }

  var options = spellings.map((key, counts) => FilterOption {
    value: key,
    label: counts.keys().max_by(spelling => counts[spelling]) else panic("each city has a row"),
  })

  locale.sort_by(edit options, option => option.label)
  options
}

fn columns(ladder: Ladder, rows: [JewelerRow]) -> List<data_table.Column> {
  marks = Mark.all.map(mark => FilterOption { value: mark.name, label: mark_label(mark) })
  rungs = List.filled_by(ladder.rungs.size, i => FilterOption {
    value: "{i + 1}",
    label: ladder.rungs[i].name,
  })

  [
    column("details.name", "Jeweler", cell_class: "wrap", also_shows: [
      "details.contact", "details.city",
    ]),
    column("city_key", "City", options: cities(rows), searchable: false),
    column("mark", "Status", options: marks, cell_class: "card-top"),
    column("rung", "Rung", options: rungs),
    column("held", "Holding"),
    column("room", "Room"),
    column("bought", "Bought", cell_class: "wide-only"),
  ]
}

view JewelersScreen(
  edit search: Text = "",
  edit filter: Text = "",
  edit sort: Text = "",
  edit page: Int = 1,
  edit page_size: Int = 25,
) at "/jewelers" in Shell {
  live rows = await Server.jewelers.list()
  live ladder = await Server.limits.current()
  live query = Query {
    search: @search,
    filter: @filter,
    sort: @sort,
    page: @page,
    page_size: @page_size,
  }

  live table = data_table.table(
    @rows,
    row => row.id,
    columns(@ladder, @rows),
    @query,
    default_sort: "details.name",
    on.query: (@search, @filter, @sort, @page, @page_size) = value.parts(),
  )
  var is_adding = false

  <title>"Jewelers"</title>
  <header>
    <hgroup>
      <h1>"Jewelers"</h1><p>"{@rows.size.with_noun("jeweler", "jewelers")} in the book"</p>
    </hgroup>
    <button class="primary" on.click={@is_adding = true}>
      <Icon name={icons.plus}/>"Add a jeweler"
    </button>
  </header>
  <DataTable
    table={@table}
    label="Jewelers"
    empty="The book is empty. Add the first jeweler that you're courting."
    cell={Cell}
  />
  if @is_adding { <NewJewelerDialog on.close={@is_adding = false}/> }
}

view Cell(jeweler: JewelerRow, field: Text) {
  match field {
    "details.name" => <a class="row-link" href="/jewelers/{jeweler.id}">{jeweler.details.name}</a>
    "city_key" => "{jeweler.details.city}"
    "mark" => <MarkBadge mark={jeweler.mark}/>
    "rung" => <RungMark jeweler={jeweler}/>
    "held" => "{rupees(jeweler.held)}"
    "room" => "{rupees(jeweler.room)}"
    else => "{rupees(jeweler.bought)}"
  }
}
